// What a terminal sends for each key, and the keys for some common edits. Enter is written as \r,
// and Tab as \t.
import ./cells { BandField, LimitField, PaymentField }

pub const up = "\x1b[A"
pub const down = "\x1b[B"
pub const right = "\x1b[C"
pub const left = "\x1b[D"
pub const home = "\x1b[H"
pub const end = "\x1b[F"
pub const back_tab = "\x1b[Z"
pub const escape = "\x1b"
pub const backspace = "\x7f"
pub const delete = "\x1b[3~"
pub const ctrl_c = "\x03"
pub const ctrl_h = "\x08"
pub const ctrl_l = "\x0c"
pub const ctrl_z = "\x1a"

pub fn paste(text: Str) -> Text { "\x1b[200~{text}\x1b[201~" }

// Each of these types a value into a cell and accepts it. They start and end in the bands' pane.
pub fn set_band(number: Int, field: BandField, typed: Str) -> Text {
  "{to_row(number)}{set_field(Int(field), typed)}"
}

pub fn set_payment(number: Int, field: PaymentField, typed: Str) -> Text {
  "\t{to_row(number)}{set_field(Int(field), typed)}{back_tab}"
}

pub fn set_limit(field: LimitField, typed: Str) -> Text {
  "{back_tab}{set_field(Int(field), typed)}\t"
}

fn to_row(number: Int) -> Text { "{home}{down.repeat(number - 1)}" }

fn set_field(at: Size, typed: Str) -> Text {
  "{left.repeat(BandField.all.size - 1)}{right.repeat(at)}{typed}\r"
}

// After f, this makes the sample a proposal, whose Net is 16,000.00 higher.
pub const raise_rate = set_band(4, :rate, "1.5%")
