// What readers are told about a writer, so that they can judge whether the advice fits them.

pub type Place = Text
  where not it.is_blank() and it.char_count() <= 60, "Enter a place, in up to 60 characters."

pub table Province          | title: Str {
  alberta                   | "Alberta"
  british_columbia          | "British Columbia"
  manitoba                  | "Manitoba"
  new_brunswick             | "New Brunswick"
  newfoundland_and_labrador | "Newfoundland and Labrador"
  northwest_territories     | "Northwest Territories"
  nova_scotia               | "Nova Scotia"
  nunavut                   | "Nunavut"
  ontario                   | "Ontario"
  prince_edward_island      | "Prince Edward Island"
  quebec                    | "Quebec"
  saskatchewan              | "Saskatchewan"
  yukon                     | "Yukon"
}

pub table Household | title: Str {
  alone             | "Moving alone"
  partner           | "With a partner"
  children          | "With children"
}

pub data Profile { origin: Place, city: Place, province: Province, household: Household }

pub fn Profile.route(self) -> Text { "{@origin} → {@city}" }
