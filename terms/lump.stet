// The terms that claims about lumping are written in.

part of codebook

// Whether the target has just the values that the source's become, each on or off the scale as
// needed, is closed just as needed, and is ordered exactly when the new codes agree with the
// source's order.
pub spec fn Recoding.is_regrouping(self) -> Bool {
  (every value in @source.values() { @target.has(@becomes(value)) })
    and (every new in @target.values() {
      any value in @source.values() { @becomes(value) == new }
    })
    and @is_off_scale_as_needed()
    and @closes_as_needed()
    and (@target.order == :ordered) == (@source.order == :ordered and @keeps_ranks_on_scale())
}

// Whether a value that both books have is off-scale in both or in neither, and a new one is
// off-scale just if some off-scale value becomes it.
pub spec fn Recoding.is_off_scale_as_needed(self) -> Bool {
  every new in @target.values() {
    @target.is_off_scale(new)
      == if @source.has(new) {
        @source.is_off_scale(new)
      } else {
        any value in @source.values() { @becomes(value) == new and @source.is_off_scale(value) }
      }
  }
}

// Whether no two codes change places, of those that are on the scale both before and after.
pub spec fn Recoding.keeps_ranks_on_scale(self) -> Bool {
  every high in 0..@table.size {
    every low in 0..high {
      if @stays_on_scale(low)
          and @stays_on_scale(high)
          and @table[low] is some(new_low)
          and @table[high] is some(new_high) {
        new_low <= new_high
      }
    }
  }
}

// Whether the table uses each new number only after all the lower ones, leaving out the values that
// move on or off the scale. That puts a lump in the place of its first value that doesn't move, and
// leaves the values outside it in their sequence.
pub spec fn Recoding.numbers_in_turn(self) -> Bool {
  every number, entry in @table {
    entry is some(new)
      and if @stays_on_or_off_scale(number) {
        every lower in 0..new {
          any earlier in 0..number {
            @stays_on_or_off_scale(earlier) and @table[earlier] == some(lower)
          }
        }
      }
  }
}

// Whether the source's value with this number is off-scale just if what it becomes is.
pub spec fn Recoding.stays_on_or_off_scale(self, number: Int) -> Bool {
  @source.values().get(number) is some(value)
    and @source.is_off_scale(value) == @target.is_off_scale(@becomes(value))
}

pub spec fn Recoding.stays_on_scale(self, number: Int) -> Bool {
  @stays_on_or_off_scale(number) and not @source.is_off_scale(@source.values()[number])
}
