// Keeps the places that are known to print the same word together, as one family.
import ./sheets { Place }

// A family is wanted if it has a word that the search was asked about.
data Family { places: List<Place> = [], is_wanted: Bool = false }

pub type Families {
  numbers: List<List<u32>> = [],  // of each place's family, which is missing or 0 if it has none
  all: List<Family> = [Family {}],
  newly_wanted: List<Place> = [],
}

pub fn Families.new() -> Families { Families {} }

// Its number, if the sheet has such a place and it's in a family.
fn Families.number_at(self, sheet: Size, at: Int) -> u32? {
  number = try @numbers.get(sheet)?.get(at)
  if number == 0 { none } else { number }
}

// Whether the words that are `step` after these two places are in one family.
pub fn Families.are_joined(self, one: Place, other: Place, step: Int) -> Bool {
  @number_at(one.sheet, one.at + step) is some(number)
    and @number_at(other.sheet, other.at + step) == some(number)
}

// The family of a place that's wanted.
pub fn Families.of(self, place: Place) -> [Place] { @all[@numbers[place.sheet][place.at]].places }

fn Families.number_of(edit self, place: Place) -> u32 {
  if @number_at(place.sheet, place.at) is some(number) { return number }
  number = u32(@all.size)
  @all.push(Family {})
  @add(number, place)
  number
}

fn Families.add(edit self, number: u32, place: Place) {
  while @numbers.size <= place.sheet { @numbers.push([]) }
  @numbers[place.sheet].grow_to(place.at + 1, 0)
  @numbers[place.sheet][place.at] = number
  @all[number].places.push(place)
}

fn Families.mark_wanted(edit self, number: u32) {
  if not replace(edit @all[number].is_wanted, true) { @newly_wanted.extend(@all[number].places) }
}

// Its whole family is then wanted, with all that join it later.
pub fn Families.want(edit self, place: Place) { @mark_wanted(@number_of(place)) }

pub fn Families.take_newly_wanted(edit self) -> List<Place> { replace(edit @newly_wanted, []) }

pub fn Families.join(edit self, one: Place, other: Place) {
  var kept = @number_of(one)
  var dropped = @number_at(other.sheet, other.at) else {
    @add(kept, other)
    if @all[kept].is_wanted { @newly_wanted.push(other) }
    return
  }

  if kept == dropped { return }
  if @all[kept].is_wanted or @all[dropped].is_wanted {
    @mark_wanted(kept)
    @mark_wanted(dropped)
  }

  if @all[kept].places.size < @all[dropped].places.size { swap(edit kept, edit dropped) }
  for place in replace(edit @all[dropped].places, []) { @add(kept, place) }
}
