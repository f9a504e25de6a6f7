import ./knowledge { initial_knowledge, learn_everywhere }
import ./problem { Problem }
import ./targets { advance_targets }
import ./tests/samples { heat, row, seen }

test "a dead end stays one, unless it can reach a target that's newly listed" {
  // A trial of setting 3 could vouch for those that are up to 2 away.
  problem = Problem { ..row(7, [heat]), known_safe: [3] }
  history = [seen(0, [110])]
  var settings = initial_knowledge(problem)
  learn_everywhere(edit settings, problem, history)
  survey = Survey.new(problem, 0, settings, history)
  var targets = List.filled(7, Size(0))
  advance_targets(edit targets, problem, settings)

  before = bits(each(0, 1, 64, 65))
  for number in 0..128 {
    is_listed = bits(number)
    first = [1, 2, 3, 4, 5].first_where(target => is_listed[target]) else 7
    expect first_in_reach(problem, settings, is_listed, gaps_after(is_listed), 3, 0) == first

    var shortlist = Shortlist.new(7)
    shortlist.relist(survey, before)
    expect shortlist.search(survey, targets) == :nothing and shortlist.is_dead_end[3]

    shortlist.relist(survey, is_listed)
    expect shortlist.is_listed == is_listed and shortlist.is_dead_end[3] == (first == 7)
  }
}

fn bits(number: Int) -> List<Bool> { List.filled_by(7, at => ((number >> at) & 1) == 1) }
