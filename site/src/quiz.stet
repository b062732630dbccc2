// The quiz. A Question can only be made here, and only if it's fair.
import ./kinds { Kind }
import ./reading { Reading }

pub const most_choices = 3

pub type Question { pub readonly reading: Reading, pub readonly maker: Kind, decoys: List<Kind> }
  claim @reading.bend != :unknown and @reading.fits(@maker)
  claim 1 <= @decoys.size < most_choices
  claim every decoy in @decoys { @reading.objection_to(decoy) is not none }

// Sets a question about a trail. Its wrong answers are the first of `candidates` that the reading
// rules out. There's no question if it rules out none, if it would mislead about the maker, or if
// too little showed to tell the bend.
pub fn ask(reading: Reading, maker: Kind, candidates: [Kind]) -> Question? {
  spec has_decoy = any kind in candidates { reading.objection_to(kind) is not none }
  claim (result is not none) == (reading.bend != :unknown and reading.fits(maker) and has_decoy)
  claim if result is some(question) { question.maker == maker and question.reading == reading }

  if reading.bend == :unknown { return none }
  var decoys = candidates.filter(kind => reading.objection_to(kind) is not none)
  if decoys.is_empty() or not reading.fits(maker) { return none }
  decoys.truncate(most_choices - 1)
  Question { reading, maker, decoys }
}

// The answers to list. They're in the guide's order, so their places give nothing away.
pub fn Question.choices(self) -> List<Kind> {
  claim result.has(@maker) and any kind in result { kind != @maker }

  // Whoever holds the reading up to the guide finds just one answer, and it's the right one.
  claim every kind in result { @reading.fits(kind) == (kind == @maker) }

  Kind.all.filter(kind => kind == @maker or @decoys.has(kind))
}

spec fn is_within_a_tenth(other: Int, measured: Int) -> Bool {
  measured * 9 <= other * 10 <= measured * 11
}

// Someone whose length and radius are each off by up to a tenth isn't led to a wrong answer.
pub proof fn forgives_a_rough_measurement(question: Question, rough: Reading) {
  require rough.is_whole == question.reading.is_whole and rough.field == question.reading.field
  require rough.curl == question.reading.curl
  require (rough.bend is :radius(_)) == (question.reading.bend is :radius(_))
  require is_within_a_tenth(rough.length, question.reading.length)
  require is_within_a_tenth(rough.full_field_radius(), question.reading.full_field_radius())

  claim every kind in question.choices() { kind == question.maker or not rough.fits(kind) }
}

// An electron and a positron leave the same trail, traveled in opposite directions. So nobody is
// asked which of the two made one, unless the magnet was on and the trail shows its direction.
pub proof fn never_asks_to_tell_twins_apart_blindly(question: Question) {
  require question.maker is :electron | :positron
  require question.choices().has(:electron) and question.choices().has(:positron)

  claim question.reading.field.abs() >= 20 and question.reading.curl is not none
}

// Trails wander and drift, so a reading can mislead. These two say that nobody is asked about such
// a one, in words that don't depend on `fits`.
pub proof fn never_asks_about_a_backward_turning(question: Question) {
  require question.reading.field.abs() >= 20 and question.reading.curl is not none

  spec is_positive = question.maker is :positron | :proton | :alpha
  claim (question.reading.curl == :clockwise) == (is_positive == (question.reading.field > 0))
}

pub proof fn never_asks_about_a_heavy_trail_that_reads_as_light(question: Question) {
  require question.reading.field.abs() >= 20 and question.maker is :muon | :proton | :alpha

  claim if question.reading.bend is :radius(radius) {
    radius * question.reading.field.abs() > Kind.electron.widest * 100
  }
}

// Muon is never a wrong answer for a reading that fits its entry, even one that bends like a
// proton. This spells out the guide's figures, so that a slip in them can't change it too.
pub proof fn never_rules_out_a_slow_muon(question: Question) {
  spec seen = question.reading
  spec is_long_enough = seen.length >= 90 or not seen.is_whole
  spec is_wide_enough = if seen.bend is :radius(radius) { radius * seen.field.abs() >= 85 * 100 }
  spec turns_as_negative = if seen.curl is some(curl) { (curl == :clockwise) == (seen.field < 0) }

  claim if is_long_enough and (seen.field.abs() < 20 or (is_wide_enough and turns_as_negative)) {
    question.choices().has(:muon) == (question.maker == :muon)
  }
}
