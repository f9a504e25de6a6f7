import ./knowledge { initial_knowledge }
import ./samples { heat, row, seen }

test "a dead end stays one, unless it can reach a setting that's newly wanted" {
  // A trial of setting 3 could vouch for those that are up to 2 away.
  problem = Problem { ..row(7, [heat]), known_safe: [3] }
  var settings = initial_knowledge(problem)
  for setting in 0..7 { settings[setting].learn(problem, setting, [seen(0, [110])]) }

  before = bits(each(0, 1, 64, 65))
  for number in 0..128 {
    wanted = bits(number)
    first = [1, 2, 3, 4, 5].first_where(target => wanted[target]) else 7
    expect next_wanted(problem, settings, wanted, unwanted_runs(wanted), 3, 0) == first

    var shortlist = Shortlist.new(before)
    shortlist.dead_ends[3] = true
    shortlist.update(problem, settings, wanted)
    expect shortlist.wanted == wanted and shortlist.dead_ends[3] == (first == 7)
  }
}

fn bits(number: Int) -> List<Bool> { List.filled_by(7, at => ((number >> at) & 1) == 1) }
