// Tests of adding and taking out extras on the teacher's screen.
import io
import system { FakeDisk }
import ./exercise { Exercise }
import ./item { Item }
import ./keys { pick_cat_on_table }
import ./rooms { spare, with_extras }
import ./samples { example }
import ./teacher_desk { after, picked_after, text_after, things_after }

with Fs, Disk, FileInfo, FileControl = FakeDisk.new()

fn extras_after(keys: Str) -> List<Item> { after(keys).0.exercise.extras }

test "e adds an extra or takes it out, and u undoes either" {
  expect text_after("nce").contains("\nExtras: una silla negra\n")
    and things_after("nce").is_empty()
  expect not text_after(each("", "ee", "eu")).contains("Extras")
  expect extras_after("eeu") == [spare(:mesa)]
}

test "a fourth extra is refused, and leaves nothing to undo" {
  expect text_after("enenene").contains("at most 3 extras")
  expect extras_after("enenene") == [spare(:mesa), spare(:silla), spare(:cama)]
  expect extras_after("eneneneu") == [spare(:mesa), spare(:silla)]
}

test "the longest extras are listed whole, in the tray's order" {
  (_, text) = after("ccccc{"p".repeat(6)}eppppe{"p".repeat(8)}e", (80, 22))
  expect text.contains("Extras: un taburete amarillo, una tortuga amarilla, una lámpara amarilla")
}

test "saved extras are listed in the smallest window, with room left for the sentences" {
  extras = [spare(:perro), spare(:silla, :verde), spare(:gato, :gris)]
  io.save("room.json", with_extras(Exercise.from_json(example), extras).to_json())
  (_, text) = after("", (80, 22))
  expect text.contains("Extras: una silla verde, un gato gris, un perro marrón")
  expect text.contains("[x] El pato está encima del sillón.") and text.contains("tab sentences")
}

test "extras that were written by hand are listed in the tray's order" {
  extras = `[{"noun": "perro", "color": "gris"}, {"noun": "silla", "color": "azul"}]`
  io.save("room.json", `{"things": [], "sentences": [], "extras": ` + extras + "}")
  expect text_after("").contains("Extras: una silla azul, un perro gris")
}

test "an extra that's added or taken out isn't lost without asking" {
  expect text_after(each("seq", "eseq", "se\x03")).contains("Save your changes?")
}

test "e does nothing in the sentences, a dialog or her trial, or while she carries a thing" {
  expect extras_after("{pick_cat_on_table}\t{each("\t", "w", "?", "q", "t", "\r")}e").is_empty()
}

test "an extra cat unpicks a sentence about the cat, and she's offered one that's clear" {
  (color, clear) =
    each(("c", "El gato negro está encima de la mesa."), ("", "Hay un gato encima de la mesa."))

  keys = "{pick_cat_on_table}\t{color}e"
  expect picked_after(keys).is_empty() and text_after(keys).contains("Unpicked 1 sentence")
  expect picked_after("{keys}u") == ["El gato está encima de la mesa."]
  expect picked_after("{keys}\t ") == [clear] and picked_after("{keys}\t \te") == [clear]
}

test "a table that's placed after an extra one isn't called the table" {
  expect picked_after("e{pick_cat_on_table}") == ["El gato está encima de una mesa."]
}
