{
  "things": [
    {
      "noun": "mesa",
      "color": "marron",
      "column": 3,
      "level": 0
    },
    {
      "noun": "gato",
      "color": "negro",
      "column": 3,
      "level": 1
    },
    {
      "noun": "gato",
      "color": "blanco",
      "column": 4,
      "level": -1
    },
    {
      "noun": "lampara",
      "color": "rojo",
      "column": 6,
      "level": 0
    },
    {
      "noun": "sillon",
      "color": "verde",
      "column": 1,
      "level": 0
    },
    {
      "noun": "pato",
      "color": "amarillo",
      "column": 1,
      "level": 1
    }
  ],
  "sentences": [
    {
      "subject": {
        "article": "the_only",
        "noun": "pato"
      },
      "place": {
        "at": [
          "on",
          {
            "article": "the_only",
            "noun": "sillon"
          }
        ]
      }
    },
    {
      "subject": {
        "article": "the_only",
        "noun": "gato",
        "color": "negro"
      },
      "place": {
        "at": [
          "on",
          {
            "article": "the_only",
            "noun": "mesa"
          }
        ]
      }
    },
    {
      "subject": {
        "article": "the_only",
        "noun": "gato",
        "color": "blanco"
      },
      "place": {
        "at": [
          "under",
          {
            "article": "the_only",
            "noun": "mesa"
          }
        ]
      }
    },
    {
      "subject": {
        "article": "the_only",
        "noun": "lampara"
      },
      "place": {
        "at": [
          "right_of",
          {
            "article": "all_of",
            "noun": "gato"
          }
        ]
      }
    },
    {
      "subject": {
        "article": "the_only",
        "noun": "mesa"
      },
      "place": {
        "between": [
          {
            "article": "the_only",
            "noun": "sillon"
          },
          {
            "article": "the_only",
            "noun": "lampara"
          }
        ]
      }
    }
  ]
}
