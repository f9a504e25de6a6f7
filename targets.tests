import ./knowledge { initial_knowledge }
import ./samples { heat, row, seen }

test "a setting's target is the first wanted one in reach, whatever was wanted before" {
  // A trial of the middle setting could vouch for those that are up to 2 away.
  problem = Problem { ..row(7, [heat]), known_safe: [3] }
  var settings = initial_knowledge(problem)
  for setting in 0..7 { settings[setting].learn(problem, setting, [seen(0, [110])]) }

  before = each(0..128)
  for after in 0..128 {
    var targets = Targets.new(problem, settings, bits(before))
    targets.update(problem, settings, bits(after))
    first = [1, 2, 3, 4, 5].first_where(target => bits(after)[target]) else 7
    expect targets.firsts[3] == first
  }
}

fn bits(number: Int) -> List<Bool> { List.filled_by(7, at => ((number >> at) & 1) == 1) }
