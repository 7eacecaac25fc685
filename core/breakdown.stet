// Where the bits went.

import unicode
import ./particle { Field }

// Why a value needed more than the coarse bits. Bits that serve several requests are put down to
// the one that asked first. `out_of_range` is for a value that has no code, such as a pt of 0, or a
// phi that's just above pi.
pub type Reason = mass(Text) | selection(Text) | out_of_range

pub Reason is Shown {
  fn text(self) -> Text {
    match self {
      :mass(name) => "mass {name}"
      :selection(name) => "selection {name}"
      :out_of_range => "out of range"
    }
  }
}

// The bits that one reason added to one value. `position` is the particle's place in its event, and
// `made_exact` says whether these bits took it to its exact value.
pub data Refinement { position: Int, field: Field, reason: Reason, bits: Int, made_exact: Bool }

// The bits that one reason added to one field, over many events.
pub data Need { reason: Reason, field: Field, bits: Int = 0, exact_values: Int = 0 }

// `identity_bits` hold kinds and charges, and `marker_bits` say which values are refined.
pub data Breakdown {
  events: Int = 0,
  particles: Int = 0,
  header_bits: Int = 0,
  identity_bits: Int = 0,
  coarse_bits: Int = 0,
  marker_bits: Int = 0,
  padding_bits: Int = 0,
  needs: List<Need> = [],
}

pub fn Breakdown.total_bits(self) -> Int {
  @header_bits
    + @identity_bits
    + @coarse_bits
    + @marker_bits
    + @padding_bits
    + @needs.sum(need => need.bits)
}

spec fn Breakdown.exact_values(self) -> Int { @needs.sum(need => need.exact_values) }

// Adds to one of a breakdown's totals. It panics if that passes 2^63, which takes an exabyte of
// events. The claims that packing never panics name this as their exception.
pub inline fn tally(edit total: Int, amount: Int) { total += amount }

// Adds the breakdown of other events to this one.
pub fn Breakdown.add(edit self, other: Breakdown) {
  claim @total_bits() == (old self).total_bits() + other.total_bits()
  claim @exact_values() == (old self).exact_values() + other.exact_values()

  tally(edit @events, other.events)
  tally(edit @particles, other.particles)
  tally(edit @header_bits, other.header_bits)
  tally(edit @identity_bits, other.identity_bits)
  tally(edit @coarse_bits, other.coarse_bits)
  tally(edit @marker_bits, other.marker_bits)
  tally(edit @padding_bits, other.padding_bits)
  for index, need in other.needs {
    if find_line(@needs, need, index) is some(at) {
      tally(edit @needs[at].bits, need.bits)
      tally(edit @needs[at].exact_values, need.exact_values)
    } else {
      @needs.push(need)
    }
  }
}

// Breakdowns of one plan have their needs in the same order, so `likely` is tried first.
fn find_line(needs: [Need], need: Need, likely: Size) -> Int? {
  if likely < needs.size and needs[likely].shares_line(need) { return likely }
  needs.find_where(own => own.shares_line(need))
}

fn Need.shares_line(self, other: Need) -> Bool { @reason == other.reason and @field == other.field }

// A table, which leaves out the needs that took no bits.
pub Breakdown is Shown {
  fn text(self) -> Text {
    var rows: List<List<Text>> = [["", "bits", "per event", "exact values"]]
    rows.push(@row("headers", @header_bits))
    rows.push(@row("kinds and charges", @identity_bits))
    rows.push(@row("coarse codes", @coarse_bits))
    rows.push(@row("precision markers", @marker_bits))
    for need in @needs {
      if need.bits > 0 {
        rows.push(@row("{need.reason}: {need.field}", need.bits, need.exact_values.with_commas()))
      }
    }

    rows.push(@row("padding", @padding_bits))
    rows.push(@row("total", @total_bits()))
    unicode.format_table(rows, [:left, :right, :right, :right])
  }
}

fn Breakdown.row(self, label: Str, bits: Int, exact_values: Str = "") -> List<Text> {
  per_event: Text = if @events == 0 { "" } else { (F64(bits) / F64(@events)).to_fixed(2) }
  [label, bits.with_commas(), per_event, exact_values]
}
