// What the words in a log's stage column mean.
import unicode
import ./deals { Place }

pub type Vocabulary {
  pub readonly stages: List<Text> = [],
  pub readonly is_learning: Bool,  // No stages were named, so it takes them as they come.
  places: Map<Text, Place> = Map(),
  pub readonly ignored: Set<Text> = Set(),  // As keys.
}
  claim every _, place in @places { is_known(place, @stages) }
  claim every stage in @stages { not @ignored.has(unicode.name_key(stage)) }

pub spec fn is_known(place: Place, stages: [Text]) -> Bool {
  if place is :stage(stage) { stage < stages.size } else { true }
}

pub type BadName =
  | blank
  | repeated(Text)
  | after_win(Text)
  | ignored_blank(Text)
  | ignored_closing(Text)
  | ignored_stage(Text)

BadName is Shown {
  fn text(self) -> Text {
    match self {
      :blank => "a stage's name is blank"
      :repeated(name) => "\"{name}\" is given two places in the funnel"
      :after_win(name) =>
        "--stages lists \"{name}\" after a win. If a deal there is won, name it with --won"
      :ignored_blank(name) => "--ignore can't take \"{name}\", which is blank"
      :ignored_closing(name) => "--ignore can't take \"{name}\", which means a win or a loss"
      :ignored_stage(name) => "--ignore can't take \"{name}\", which is in --stages"
    }
  }
}

// `wins` and `losses` add to the usual words for a closed deal. Rows with an `ignored` name are
// passed over.
pub fn Vocabulary.new(
  stages: [Text],
  wins: [Text],
  losses: [Text],
  ignored: [Text] = [],
) -> Vocabulary {
  claim if succeeds {
    every name in ignored { result.ignored.has(unicode.name_key(name)) }
  }

  var vocabulary = Vocabulary { is_learning: stages.is_empty() }
  for name in wins { define(edit vocabulary.places, name, :won) }
  for name in losses { define(edit vocabulary.places, name, :lost) }
  for name in ignored {
    key = unicode.name_key(name)
    if key.is_empty() { fail BadName.ignored_blank(name) }
    if vocabulary.find(name) is not none { fail BadName.ignored_closing(unicode.trim(name)) }
    _ = vocabulary.ignored.add(key)
  }

  // People list Won as their last stage, but it's drawn anyway. A deal that went on from it to an
  // open stage would lose its win.
  var is_past_win = false
  for name in stages {
    match vocabulary.find(name) {
      some(:won) => is_past_win = true
      some(:lost) => {}
      _ if vocabulary.ignores(unicode.trim(name)) => fail BadName.ignored_stage(unicode.trim(name))
      _ if is_past_win and not unicode.trim(name).is_empty() =>
        fail BadName.after_win(unicode.trim(name))
      else => _ = vocabulary.add_stage(name)
    }
  }

  vocabulary
}

pub fn Vocabulary.ignores(self, name: Str) -> Bool {
  claim result == @ignored.has(unicode.name_key(name))

  // This is asked of every row, so a run that ignores nothing doesn't make the key.
  not @ignored.is_empty() and @ignored.has(unicode.name_key(name))
}

fn Vocabulary.find(self, name: Str) -> Place? {
  key = unicode.name_key(name)
  @places.get(key) else usual_place(key)
}

// The usual words for a closed deal are known by their letters alone, as in "7. Closed/Won".
fn usual_place(key: Str) -> Place? {
  var letters = ""
  for char in key.chars {
    if unicode.is_letter(char) { letters.push_char(char) }
  }

  match letters {
    "won" | "closedwon" => :won
    "lost" | "closedlost" => :lost
    else => none
  }
}

pub fn Vocabulary.find_or_learn(edit self, name: Str) -> Place? {
  // A stage keeps its number as others are learned.
  claim (old @stages).is_prefix_of(@stages)
  claim identical(@ignored, old @ignored)
  claim if result is some(place) { is_known(place, @stages) }

  if @find(name) is some(place) { return place }
  if not @is_learning or @ignores(unicode.trim(name)) { return none }
  @add_stage(name) catch _ { return none }  // The name is new, so it can only be blank.
}

fn Vocabulary.add_stage(edit self, name: Str) -> Place {
  proved require not @ignored.has(unicode.name_key(unicode.trim(name)))

  place = Place.stage(@stages.size)
  define(edit @places, name, place)
  @stages.push(unicode.trim(name))
  place
}

fn define(edit places: Map<Text, Place>, name: Str, place: Place) {
  key = unicode.name_key(name)
  if key.is_empty() { fail BadName.blank }
  meaning = usual_place(key) else places.get_or_insert(key, place)
  if meaning != place { fail BadName.repeated(unicode.trim(name)) }
}

test "names match whatever their case and padding" {
  words = Vocabulary(["Lead", " Démo", "Won"], ["Signed"], ["No fit"])
  expect words.stages == ["Lead", "Démo"]
  expect words.find("DÉMO ") == :stage(1)
  expect words.find(each("signed", "Closed Won")) == :won
  expect words.find(each("No Fit", "LOST")) == :lost
  expect words.find("Trial") is none
}

test "a usual closing word has no other letters, of any alphabet" {
  words = Vocabulary(["Demo 1", "Demo 2", "Closed (Lost)", "7. Closed/Won"], ["Signed"], [])
  expect words.stages == ["Demo 1", "Demo 2"]
  expect words.find(each("Lost contact", "Not won", "Closed", "Disqualified")) is none
  expect words.find(each("Lost клиент", "Won 未定", "Wonπ", "Wonó", "Wo\u{301}n")) is none
  expect words.find(each("Demo", "Demo-1", "Signed!")) is none
}

test "new stages are learned only if none were named" {
  var learner = Vocabulary([], [], []), strict = Vocabulary(["Lead"], [], [])
  for name in ["Demo", "Won", "Lead", "demo"] { _ = learner.find_or_learn(name) }
  expect learner.stages == ["Demo", "Lead"]
  expect strict.find_or_learn("Demo") is none
  expect learner.find_or_learn(" ") is none
}

test "a name has one meaning" {
  expect Vocabulary(["Lead", "lead"], [], []) fails BadName.repeated("lead")
  expect Vocabulary(["Lead"], ["Done"], ["Done"]) fails BadName.repeated("Done")
  expect Vocabulary(["Lead"], ["Closed - Lost"], []) fails BadName.repeated("Closed - Lost")
  expect Vocabulary(["Lead"], ["Closed - Won"], []).find("Closed - Won") == :won
  expect Vocabulary(["Lead", " "], [], []) fails BadName.blank
}

test "no open stage comes after a win" {
  expect Vocabulary(["Lead", "Won", "Lost"], [], []).stages == ["Lead"]
  expect Vocabulary(["Lead", "Lost", "Demo"], [], []).stages == ["Lead", "Demo"]
  expect Vocabulary(["Lead", "Won", "Churned"], [], ["Churned"]).stages == ["Lead"]
  expect Vocabulary(["Won", "Lost", " Setup", "Live"], [], []) fails BadName.after_win("Setup")
  expect Vocabulary(["Lead", "Won", "Lead"], [], []) fails BadName.after_win("Lead")
  expect Vocabulary(["Lead", "Won", " "], [], []) fails BadName.blank
}

test "an ignored name matches whatever its case and padding, and is never learned" {
  var words = Vocabulary([], [], [], [" On Hold", "Nurture", "nurture"])
  name = each("on hold ", "NURTURE")
  expect words.ignores(name)
  expect words.find_or_learn(name) is none and words.stages.is_empty()
  expect not words.ignores(each("On-Hold", "Hold", "Lead", ""))
}

test "a name that's blank, closes a deal or is a listed stage can't be ignored" {
  blank = each("", " \u{a0}")
  expect Vocabulary([], [], [], [blank]) fails BadName.ignored_blank(blank)

  closing = each("won", "7. Closed/Lost", "SIGNED", "no fit")
  expect Vocabulary([], ["Signed"], ["No fit"], [closing]) fails BadName.ignored_closing(closing)

  stages: List<Text> = each(["Lead", " On Hold"], ["Lead", "Won", "On Hold"])
  expect Vocabulary(stages, [], [], ["on hold"]) fails BadName.ignored_stage("On Hold")
}
