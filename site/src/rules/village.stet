// The eight families of the village. Each keeps one chair in the workshop for three generations.
import ./calendar { first_year }
import ./floor { Chair }

pub type Generation = Int where 0 <= it <= 2

pub data Person { chair: Chair, generation: Generation }

data Family {
  surname: Text,
  first_names: [Text; 3],
  // The years at whose start the first and the second generation retire. The third stays to the
  // end.
  handovers: [Int; 2],
  // The founder's skill at each step, in percent.
  founding_skills: [Int; 5],
}

const families: List<Family> = [
  family("Alderson", ["Martha", "Edith", "Peggy"], [1886, 1908], [60, 65, 85, 60, 70]),
  family("Capstick", ["Jonas", "Walter", "Stanley"], [1893, 1917], [45, 60, 0, 50, 0]),
  family("Dinsdale", ["Agnes", "Florrie", "Joan"], [1891, 1913], [55, 45, 65, 50, 55]),
  family("Harker", ["Betty", "Ada", "Doris"], [1888, 1911], [70, 50, 0, 45, 50]),
  family("Kearton", ["Tom", "Albert", "Ronnie"], [1899, 1923], [35, 45, 0, 40, 0]),
  family("Metcalfe", ["Hannah", "Lily", "Vera"], [1896, 1920], [40, 40, 45, 45, 35]),
  family("Sedgwick", ["Nan", "Clara", "Ivy"], [1884, 1905], [55, 75, 0, 65, 60]),
  family("Thwaite", ["Polly", "Elsie", "Mabel"], [1901, 1926], [35, 30, 0, 35, 0]),
]

fn family(surname: Str, first_names: [Str; 3], handovers: [Int; 2], skills: [Int; 5]) -> Family {
  [founder, child, grandchild] = first_names
  Family { surname, first_names: [founder, child, grandchild], handovers, founding_skills: skills }
}

pub fn founding_skills(chair: Chair) -> [Int; 5] { families[chair].founding_skills }

pub fn Person.name(self) -> Text { families[@chair].first_names[@generation] }

pub fn Person.surname(self) -> Text { families[@chair].surname }

pub fn Person.full_name(self) -> Text { "{@name()} {@surname()}" }

pub fn Person.arrives_in(self) -> Int {
  families[@chair].handovers.get(@generation - 1) else first_year
}

pub fn Person.retires_in(self) -> Int? { families[@chair].handovers.get(@generation) }

pub fn Person.heir(self) -> Person? {
  Person { chair: @chair, generation: try Generation.of(@generation + 1) }
}

// The page's buttons are labeled by first name alone.
expect Set.of(families.flat_map(family => family.first_names.list())).size == 24
