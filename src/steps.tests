// A band's Step, from typing it to the fees, the findings, the comparison and the saved folder.
import io
import json
import ./band { Band }
import ./keyboard { backspace, escape, set_band }
import ./main { Editor, editor_after_f }
import ./money
import ./pricing { sample }
import ./table_file { TableFile }

with main

test "a Step starts as none, refuses other sums, and can be emptied again" {
  run_as_written()
  var editor = Editor()
  start = editor.press("")
  expect start.contains("Net GHS 67,750.00")
  expect start.count(" none none ") == 4 and start.contains(" 20.00 none ")
  expect editor.press(set_band(1, :step, each("0", "0.02", "0.20", "5")))
    .contains("Type 0.05 or 0.10, or leave it empty.")
  expect editor.press("{escape}.1\r").contains("1 1.00 50.00 0.50 0% none 0.10 0.20")
  expect editor.press("{backspace}\r").contains("1 1.00 50.00 0.50 0% none none 0.20")
}

fn Editor.fees_on(self, amounts: [money.Amount]) -> Text {
  shown = @pricing()
  amounts.map(amount => money.show(shown.fee(amount) else panic("it has a fee"))).join(" ")
}

test "a Step raises fees and not commissions, and is exported, undone and copied" {
  run_as_written()
  var editor = Editor()
  screen = editor.press("{set_band(2, :step, "0.10")}t")
  expect editor.fees_on([50.01, 55, 60.49, 60.5, 150]) == "0.50 0.60 0.60 0.70 1.50"
  expect screen.contains("Net GHS 69,000.00 (+1,250.00) Fees 135,500.00 Commissions 66,500.00")
  expect screen.contains("55.00 25,000 0.60")
  rows = io.read_text("fees/tariff.txt").lines()[3..8].map(row => row.contains("rounded up"))
  expect rows == [false, true, false, false, false]

  expect editor.press("0.05\r").contains("Net GHS 67,750.00")
  expect editor.fees_on([55, 60.5]) == "0.55 0.65"
  expect editor.press("u").contains("2 50.01 250.00 0.00 1% none 0.10")
  halved = editor.press("a")
  expect halved.contains("2 50.01 150.00 0.00 1% none 0.10")
  expect halved.contains("3 150.01 250.00 0.00 1% none 0.10")
}

test "a Step can end a band's loss" {
  run_as_written()
  var editor = Editor()
  expect editor.press("{set_band(1, :to, "50.49")}jr").contains("none 0.60 0% loss 14,950.00")
  expect io.read_text("fees/review.txt")
    .contains("Band 2 (50.50 to 250.00) loses up to 0.09 a payment.")
  expect editor.press(set_band(2, :step, "0.10")).contains("0.10 0.60 0% 16,200.00")
}

test "splits are worked out from the fees after their Steps" {
  run_as_written()
  var editor = Editor()
  expect editor.press("{set_band(4, :step, "0.10")}rs").contains("501 6.10 500 + 1 3.10")
  review = io.read_text("fees/review.txt")
  expect review.contains("Band 4 (500.01 to 1,000.00). Sending 991 as ")
  expect review.contains("costs 5.00 in place of 11.00, which saves 6.00.")
}

test "a Step is compared, kept by f, saved and put back by b" {
  var editor = editor_after_f()
  expect editor.press(set_band(2, :step, "0.10")).contains("(+1,250.00 from the tariff in force)")
  editor.expect_comparison(
    ["Pay more 25,000 Pay less 0 Pay the same 72,000 Not compared 0"],
    "50.01 to 250.00: largest rise 0.09 at 50.50, from 0.51 to 0.60",
  )

  _ = editor.press("fY{backspace}\r")
  expect editor.close()
  editor = Editor()
  editor.expect_comparison([], "50.01 to 250.00: largest cut 0.09 at 50.50, from 0.60 to 0.51")
  expect editor.press("bY").contains("2 50.01 250.00 0.00 1% none 0.10")
}

test "with Steps too, the largest rise and cut are found among a hundred million amounts" {
  run_as_written()
  var wide = sample()
  wide.limits.largest = 1_000_000
  wide.bands = [Band { from: 1, to: 1_000_000, rate: 0.75, step: 0.05 }]
  TableFile.new().save("fees", wide)
  var editor = editor_after_f()
  _ = editor.press(
    "{set_band(1, :flat, "2")}{set_band(1, :rate, "0.74")}{set_band(1, :step, "0.10")}"
  )
  editor.expect_comparison(
    [],
    "1.00 to 1,000,000.00: largest rise 2.05 at 1.00, from 0.05 to 2.10 "
      + "largest cut 98.00 at 999,500.67, from 7,496.30 to 7,398.30",
  )
}

test "a folder that was saved after f, before there were Steps, opens with none" {
  run_as_written()
  bands = `"bands":[{"from":1.00,"to":99.00,"flat":0.00,"rate":1.00,"cap":0.53,`
    + `"agent_flat":0.00,"agent_rate":0.00}]`
  older = `{"limits":{"smallest":1.00,"largest":99.00,"check_up_to":5,"easy_saving":0.50},`
    + bands
    + `,"payments":[],"in_force":{"smallest":1.00,"largest":99.00,`
    + bands
    + "}}"
  Fs.files["fees/table.json"] = copy older.bytes
  var editor = Editor()
  expect editor.press("").contains("1 1.00 99.00 0.00 1% 0.53 none 0.00")
  editor.expect_comparison([], "No fee changes.")
  expect json.encode(editor.pricing()) == older
}

test "a folder with a Step of 0.03, in the table or in force, is refused and left alone" {
  run_as_written()
  Stdin.after(1s, "{set_band(2, :step, "0.05")}f0.10\rq")
  expect main.main() == 0
  damaged =
    io.read_text("fees/table.json").replace(each(`"step": 0.10`, `"step": 0.05`), `"step": 0.03`)
  io.save("fees/table.json", damaged)
  expect main.main() == 1 and io.read_text("fees/table.json") == damaged
  expect Log.lines.any(line => line.contains("a Step has to be 0.05 or 0.10"))
}
