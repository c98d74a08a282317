// Why a change is refused, and how that's put to the coordinator.
part of plan

// Why a plan can't be changed in some way.
pub type Refusal =
  | name_taken(Name)
  | unreadable_name
  | repeated_language(Language)
  | speaks_nothing(Name)
  | does_not_speak(Name, Language)
  | no_such_booth(Seat)
  | clash(Name, Seat, Seat)

pub fn Refusal.message(self) -> Text {
  match self {
    :name_taken(name) => "The name {name} is already taken."
    :unreadable_name =>
      "A name can't be invisible, break its line or override the text's direction."
    :repeated_language(language) => "{language} is listed twice."
    :speaks_nothing(name) => "{name} has to speak at least one language."
    :does_not_speak(name, language) =>
      "{name} can't be in the {language} booth without speaking it."
    :no_such_booth(seat) => "There's no {seat.booth} booth in {seat.meeting}."
    :clash(name, first, second) =>
      "{name} can't be in {first.place()} and {second.place()} at the same time."
  }
}
