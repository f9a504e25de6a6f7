import ./knowledge { initial_knowledge }
import ./problem { Problem }
import ./tests/samples { heat, row, seen }
import ./targets { advance_targets }

test "a dead end stays one, unless it can reach a setting that's newly wanted" {
  // A trial of setting 3 could vouch for those that are up to 2 away.
  problem = Problem { ..row(7, [heat]), known_safe: [3] }
  history = [seen(0, [110])]
  var settings = initial_knowledge(problem)
  for setting in 0..7 { settings[setting].learn(problem, setting, history) }
  survey = Survey.new(problem, 0, settings, history)
  var targets = List.filled(7, Size(0))
  advance_targets(edit targets, problem, settings)

  before = bits(each(0, 1, 64, 65))
  for number in 0..128 {
    wanted = bits(number)
    first = [1, 2, 3, 4, 5].first_where(target => wanted[target]) else 7
    expect next_wanted(problem, settings, wanted, unwanted_runs(wanted), 3, 0) == first

    var shortlist = Shortlist.new(7)
    shortlist.update(survey, before)
    expect shortlist.search(survey, targets) is none and shortlist.dead_ends[3]

    shortlist.update(survey, wanted)
    expect shortlist.wanted == wanted and shortlist.dead_ends[3] == (first == 7)
  }
}

fn bits(number: Int) -> List<Bool> { List.filled_by(7, at => ((number >> at) & 1) == 1) }
