// What can be told from the visible length and bend of a trail, without knowing what made it.
import ./kinds { Kind, Millimeters }

// The magnet's setting, as a percentage. A positive field points out of the picture.
pub type Field = Int where -100 <= it <= 100

// In a weaker field than this, a trail's own wandering hides the magnet's bend.
pub const weakest_useful_field = 20

pub type Curl = clockwise | counterclockwise

// How the same curve turns for whoever goes along it the other way.
pub fn Curl.reversed(self) -> Curl {
  if self == :clockwise { :counterclockwise } else { :clockwise }
}

// A trail that looks straight may still have a bend too gentle to see over its length. The bend is
// `unknown` if too little of the trail shows in one piece.
pub type Bend = radius(Millimeters) | wider_than(Millimeters) | unknown

// A trail `is_whole` if all of it was seen, from where the particle began to where it stopped.
// `curl` is the way that the particle turned, which is known only if the trail shows which way it
// was going.
pub data Reading {
  length: Millimeters,
  is_whole: Bool,
  bend: Bend,
  field: Field,
  curl: Curl? = none,
}

pub fn Bend.least_radius(self) -> Millimeters {
  match self {
    :radius(radius) | :wider_than(radius) => radius
    :unknown => 0
  }
}

pub fn Reading.is_magnet_useful(self) -> Bool { @field.abs() >= weakest_useful_field }

// The radius that the trail would have had with the magnet at full strength.
pub fn Reading.full_field_radius(self) -> Int { at_full_field(@bend.least_radius(), @field) }

pub fn at_full_field(radius: Millimeters, field: Field) -> Int { radius * field.abs() / 100 }

pub fn curl_of_positive(field: Field) -> Curl {
  if field > 0 { :clockwise } else { :counterclockwise }
}

// A reason why a kind of particle can't have made a trail.
pub type Objection = too_long | too_short | too_straight | too_bent | curls_the_other_way

pub fn Reading.objection_to(self, kind: Kind) -> Objection? {
  // The reason that's given for a wrong answer is true.
  claim match result {
    none => true
    some(:too_long) => @length > kind.longest
    some(:too_short) => @is_whole and @length < kind.shortest
    some(:too_straight) => @field.abs() >= 20 and @full_field_radius() > kind.widest
    some(:too_bent) =>
      @field.abs() >= 20 and @bend is :radius(_) and @full_field_radius() < kind.tightest
    some(:curls_the_other_way) => @field.abs() >= 20
      and @curl is some(curl)
      and (curl == :clockwise) != (kind.is_positive == (@field > 0))
  }

  if is_clearly_over(@length, kind.longest) { return :too_long }
  if @is_whole and is_clearly_under(@length, kind.shortest) { return :too_short }
  if not @is_magnet_useful() { return none }

  radius = @full_field_radius()
  if is_clearly_over(radius, kind.widest) { return :too_straight }
  if @bend is :radius(_) and is_clearly_under(radius, kind.tightest) { return :too_bent }

  curl = try @curl
  if (curl == curl_of_positive(@field)) != kind.is_positive { return :curls_the_other_way }
  none
}

// A near miss doesn't count: a measurement has to miss a limit by more than a tenth of itself.
fn is_clearly_over(measured: Int, limit: Int) -> Bool { measured * 9 > limit * 10 }

fn is_clearly_under(measured: Int, limit: Int) -> Bool { measured * 11 < limit * 10 }

// Whether the field guide, taken to the letter, allows this kind to have made the trail.
pub fn Reading.fits(self, kind: Kind) -> Bool {
  radius = @full_field_radius()
  length_fits = @length <= kind.longest and (@length >= kind.shortest or not @is_whole)
  bend_fits = match @bend {
    :radius(_) => kind.tightest <= radius <= kind.widest
    :wider_than(_) => radius < kind.widest
    :unknown => true
  }

  curl_fits = @curl is none or (@curl == curl_of_positive(@field)) == kind.is_positive
  length_fits and (not @is_magnet_useful() or (bend_fits and curl_fits))
}
