// A picture dictionary, for tests to hold the word list and the drawings to. Only a person can tell
// that an entry is right, so look at it when you add or change one.
import ./words { Noun }

// `looks` is what the screen shows, without its colors.
pub data Entry { spanish: Str, english: Str, looks: Str }

fn Entry.new(spanish: Str, english: Str, looks: Str) -> Entry { Entry { spanish, english, looks } }

pub fn entry(noun: Noun) -> Entry {
  match noun {
    :mesa => Entry(
      "mesa",
      "table",
      """
        ▄▄▄▄▄▄▄▄▄▄▄▄▄▄▄▄▄▄▄▄
        █▀▀▀▀▀▀▀▀▀▀▀▀▀▀▀▀▀▀█
        █                  █
        █                  █
        █                  █
        """,
    )
    :silla => Entry(
      "silla",
      "chair",
      """
        █
        █
        █
        █▄▄▄▄▄▄▄▄▄
        █▀▀▀▀▀▀▀▀█
        █        █
        █        █
        █        █
        """,
    )
    :cama => Entry(
      "cama",
      "bed",
      """
        █
        █                  ▄
        █                  █
        █▄▄▄▄▄▄▄▄▄▄▄▄▄▄▄▄▄▄█
        █▀▀▀▀▀▀▀▀▀▀▀▀▀▀▀▀▀▀█
        █                  █
        █                  █
        █                  █
        """,
    )
    :taburete => Entry(
      "taburete",
      "stool",
      """
         ▄▄▄▄▄▄▄▄
        █▀▀▀▀▀▀▀▀█
        █        █
        █        █
        █        █
        """,
    )
    :sofa => Entry(
      "sofá",
      "sofa",
      """
        █                  █
        ████████████████████
        █▄▄▄▄▄▄▄▄██▄▄▄▄▄▄▄▄█
        ▀██▀▀▀▀▀▀▀▀▀▀▀▀▀▀██▀
        """,
    )
    :sillon => Entry(
      "sillón",
      "armchair",
      """
        █        █
        ██████████
        █▄▄▄▄▄▄▄▄█
        ▀█▀▀▀▀▀▀█▀
        """,
    )
    :comoda => Entry(
      "cómoda",
      "dresser",
      """
        ▄▄▄▄▄▄▄▄▄▄
        █   ▄▄   █
        █▄▄▄▄▄▄▄▄█
        █   ▀▀   █
        ▀█▀▀▀▀▀▀█▀
        """,
    )
    :gato => Entry(
      "gato",
      "cat",
      """
        ▄   ▄
        █▀█▀█  ▄
        ▀███▀  █
         █████▄▀
        """,
    )
    :perro => Entry(
      "perro",
      "dog",
      """
            ▄▄
        █   █▄██
        ██████
        █    █
        """,
    )
    :raton => Entry(
      "ratón",
      "mouse",
      """
        ▄   ██
        ▀▄███▄█▄
        """,
    )
    :conejo => Entry(
      "conejo",
      "rabbit",
      """
            ▄ ▄
            █▄█
         ▄███▄██
        ▀███▀██
        """,
    )
    :tortuga => Entry(
      "tortuga",
      "turtle",
      """
         ▄▄▄
        █▀▄▀█ ██
        ▀█▀▀█▀▀
        """,
    )
    :pez => Entry(
      "pez",
      "fish",
      """
        ▄  ▄██▄
        ██████▄█
        ▀  ▀██▀
        """,
    )
    :pato => Entry(
      "pato",
      "duck",
      """
            ▄▄▄
        ▄   █▄█▀
        ██████▄
         ▀█▀█▀
        """,
    )
    :aguila => Entry(
      "águila",
      "eagle",
      """
        ▄  ▄▄▄ ▄
        ██▄██▄██
         ▀▀██▀▀
          █▀▀█
        """,
    )
    :lampara => Entry(
      "lámpara",
      "lamp",
      """
          ▄▄▄▄
        ▄██████▄
           ██
          ▄██▄
        """,
    )
    :flor => Entry(
      "flor",
      "flower",
      """
          ▄ ▄ ▄
          ▀███▀
         ▀▄ █ ▄▀
           ███
        """,
    )
    :reloj => Entry(
      "reloj",
      "clock",
      """
         ▄▄▄▄▄
        █  █  █
        █  ▀▀ █
         █▀▀▀█
        """,
    )
    :pelota => Entry(
      "pelota",
      "ball",
      """
         ▄▀███▄
         ██████
         ▀████▀
        """,
    )
    :caja => Entry(
      "caja",
      "box",
      """
        ███▀▀███
        ████████
        ████████
        """,
    )
    :libro => Entry(
      "libro",
      "book",
      """
        ██▀▀▀▀▀▀
        ██▄████▄
        """,
    )
  }
}
