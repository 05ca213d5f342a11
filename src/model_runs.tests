// Gives the program the slow model's logs, for the tests that compare the two.
import ./deals { Pipeline }
import ./model { Row, Small }
import ./period { Period }
import ./snapshot
import ./stage_log
import ./terms { Terms }
import ./vocabulary { Vocabulary }

pub type Rows = List<Row> where it.size > 0

pub fn open_stages(ignored: [Text]) -> List<Text> {
  model.stage_names.filter(name => not ignored.has(name))
}

// `is_named` says whether --stages is given.
pub fn read_log(text: Str, is_named: Bool, by: Text? = none, ignored: [Text] = []) -> Pipeline {
  named: List<Text> = if is_named { open_stages(ignored) } else { [] }
  stage_log.read(text, Vocabulary(named, [], [], ignored), by: by)
}

pub data Request { is_named: Bool, age: Small, as_of: Small }

// Day 2 is in neither period.
pub fn Request.terms(self) -> Terms {
  earlier = Period { first: 0, last: 1 }
  Terms { earlier, later: Period { first: 3, last: 5 }, age: @age, as_of: @as_of }
}

pub fn Request.snapshot_of(self, text: Str, by: Text? = none, ignored: [Text] = []) -> Pipeline {
  snapshot.on_day(read_log(text, @is_named, by, ignored), @as_of)
}
