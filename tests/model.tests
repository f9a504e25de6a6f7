// The rules, written slowly and plainly. This shares the package's types and none of its code. It
// keeps no summaries, and finds what's possible by trying every number.

import cautious { Limit, Observation, Problem }

pub data Model { problem: Problem, history: List<Observation> = [] }

pub fn allows(limit: Limit, outcome: Int) -> Bool {
  match limit {
    :unlimited => true
    :at_most(high) => outcome <= high
    :at_least(low) => low <= outcome
    :between(low, high) => low <= outcome <= high
  }
}

pub fn numbers(from: Int, to: Int) -> List<Int> { List.filled_by(to - from, at => from + at) }

fn around(middle: Int, radius: Int) -> List<Int> { numbers(middle - radius, middle + radius + 1) }

pub fn Model.settings(self) -> List<Int> {
  numbers(0, match @problem.distances {
    :matrix(rows) | :points(rows) => rows.size
  })
}

pub fn Model.metrics(self) -> List<Int> { numbers(0, @problem.metrics.size) }

pub fn Model.metric_named(self, name: Str) -> Int {
  @problem.metrics.find_where(metric => metric.name == name) else panic("no such metric")
}

// The goal's metric, and the sign that makes more of it better.
pub fn Model.goal(self) -> (Int, Int) {
  match @problem.goal {
    :maximize(name) => (@metric_named(name), 1)
    :minimize(name) => (@metric_named(name), -1)
  }
}

// How much a metric's true outcome can differ between two settings.
pub fn Model.change(self, metric: Int, a: Int, b: Int) -> Int {
  @problem.metrics[metric].slope * match @problem.distances {
    :matrix(rows) => rows[a][b]
    :points(at) => numbers(0, at[a].size).sum(axis => (at[a][axis] - at[b][axis]).abs())
  }
}

fn Model.noise(self, metric: Int) -> Int { @problem.metrics[metric].noise }

// The true outcomes at a setting that one observation leaves possible.
fn Model.given(self, seen: Observation, setting: Int, metric: Int) -> List<Int> {
  around(seen.readings[metric], @noise(metric) + @change(metric, seen.setting, setting))
}

// The goal's outcomes that every observation leaves possible, signed so that more is better.
pub fn Model.scores(self, setting: Int) -> List<Int> {
  (metric, sign) = @goal()
  lists = @history.map(seen => @given(seen, setting, metric))
  lists[0].filter(outcome => lists.all(list => list.has(outcome))).map(outcome => sign * outcome)
}

pub fn Model.best_case(self, setting: Int) -> Int { @scores(setting).max() else panic("no score") }
pub fn Model.worst_case(self, setting: Int) -> Int { @scores(setting).min() else panic("no score") }

fn Model.clears(self, seen: Observation, setting: Int, metric: Int) -> Bool {
  @given(seen, setting, metric).all(outcome => allows(@problem.metrics[metric].limit, outcome))
}

pub fn Model.condemns(self, seen: Observation, setting: Int, metric: Int) -> Bool {
  not @given(seen, setting, metric).any(outcome => allows(@problem.metrics[metric].limit, outcome))
}

pub fn Model.agree(self, a: Observation, b: Observation, metric: Int) -> Bool {
  @given(a, b.setting, metric)
    .any(outcome => (outcome - b.readings[metric]).abs() <= @noise(metric))
}

pub fn Model.vouches(self, seen: Observation, setting: Int) -> Bool {
  @metrics().all(metric => @clears(seen, setting, metric))
}

pub fn Model.is_contradicted(self) -> Bool {
  @metrics().any(metric => @history.any(seen => {
    @history.any(other => not @agree(seen, other, metric))
      or @problem.known_safe.any(setting => @condemns(seen, setting, metric))
  }))
}

pub fn Model.safe(self) -> List<Int> {
  @settings().filter(setting => {
    @problem.known_safe.has(setting) or @history.any(seen => @vouches(seen, setting))
  })
}

fn Model.trials(self, setting: Int) -> Int { @history.count(seen => seen.setting == setting) }

pub fn Model.recommended(self) -> Int? {
  tried = @safe().filter(setting => @trials(setting) > 0)
  tried.min_by(setting => (-@worst_case(setting), setting))
}

fn Model.available(self) -> List<Int> {
  @safe().filter(setting => @trials(setting) < @problem.trials_per_setting)
}

pub fn Model.improvements(self, best: Int) -> List<Int> {
  @available().filter(setting => {
    min(@best_case(setting) - @worst_case(best), @change(@goal().0, setting, best)) > 0
  })
}

// Whether some readings that contradict no observation would vouch for the target.
pub fn Model.could_vouch(self, setting: Int, target: Int) -> Bool {
  first = @history[0]
  @metrics().all(metric => {
    reach = 2 * @noise(metric) + @change(metric, first.setting, setting)
    around(first.readings[metric], reach).any(reading => {
      seen = Observation { setting, readings: List.filled(@problem.metrics.size, reading) }
      @clears(seen, target, metric) and @history.all(other => @agree(other, seen, metric))
    })
  })
}

pub fn Model.expansions(self) -> List<Int> {
  safe = @safe()
  outside = @settings().filter(setting => not safe.has(setting))
  @available().filter(setting => outside.any(target => @could_vouch(setting, target)))
}
