// What the words in a log's stage column mean.
import unicode
import ./deals { Place }

const usual_wins: List<Text> = ["won", "closed won", "closed-won", "closed_won", "closedwon"]
const usual_losses: List<Text> = ["lost", "closed lost", "closed-lost", "closed_lost", "closedlost"]

pub type Vocabulary {
  pub readonly stages: List<Text> = [],
  pub readonly is_learning: Bool,  // No stages were named, so it takes them as they come.
  places: Map<Text, Place> = Map(),
}
  claim every _, place in @places { is_known(place, @stages) }

pub spec fn is_known(place: Place, stages: [Text]) -> Bool {
  if place is :stage(stage) { stage < stages.size } else { true }
}

pub type BadName = blank | repeated(Text)

BadName is Shown {
  fn text(self) -> Text {
    match self {
      :blank => "a stage's name is blank"
      :repeated(name) => "\"{name}\" is given two places in the funnel"
    }
  }
}

// `wins` and `losses` add to the usual words for a closed deal.
pub fn Vocabulary.new(stages: [Text], wins: [Text], losses: [Text]) -> Vocabulary {
  var vocabulary = Vocabulary { is_learning: stages.is_empty() }
  for name in usual_wins + wins { define(edit vocabulary.places, name, :won) }
  for name in usual_losses + losses { define(edit vocabulary.places, name, :lost) }
  for name in stages {
    // People list Won as their last stage, but it's drawn anyway.
    if vocabulary.find(name) is not some(:won | :lost) { _ = vocabulary.add_stage(name) }
  }

  vocabulary
}

fn Vocabulary.find(self, name: Str) -> Place? { @places.get(unicode.name_key(name)) }

pub fn Vocabulary.find_or_learn(edit self, name: Str) -> Place? {
  // A stage keeps its number as others are learned.
  claim (old @stages).is_prefix_of(@stages)
  claim if result is some(place) { is_known(place, @stages) }

  if @find(name) is some(place) { return place }
  if not @is_learning { return none }
  @add_stage(name) catch _ { return none }  // The name is new, so it can only be blank.
}

fn Vocabulary.add_stage(edit self, name: Str) -> Place {
  place = Place.stage(@stages.size)
  define(edit @places, name, place)
  @stages.push(unicode.trim(name))
  place
}

fn define(edit places: Map<Text, Place>, name: Str, place: Place) {
  key = unicode.name_key(name)
  if key.is_empty() { fail BadName.blank }
  if places.get_or_insert(key, place) != place { fail BadName.repeated(unicode.trim(name)) }
}

test "names match whatever their case and padding" {
  words = Vocabulary(["Lead", " Démo", "Won"], ["Signed"], ["No fit"])
  expect words.stages == ["Lead", "Démo"]
  expect words.find("DÉMO ") == :stage(1)
  expect words.find(each("signed", "Closed Won")) == :won
  expect words.find(each("No Fit", "LOST")) == :lost
  expect words.find("Trial") is none
}

test "new stages are learned only if none were named" {
  var learner = Vocabulary([], [], []), strict = Vocabulary(["Lead"], [], [])
  for name in ["Demo", "Won", "Lead", "demo"] { _ = learner.find_or_learn(name) }
  expect learner.stages == ["Demo", "Lead"]
  expect strict.find_or_learn("Demo") is none
  expect learner.find_or_learn(" ") is none
}

test "a name has one meaning" {
  expect Vocabulary(["Lead", "lead"], [], []) fails BadName.repeated("lead")
  expect Vocabulary(["Lead"], ["Done"], ["Done"]) fails BadName.repeated("Done")
  expect Vocabulary(["Lead", " "], [], []) fails BadName.blank
}
