{
  "many_listeners": 100,
  "meetings": [
    {
      "name": "Plenary",
      "spoken": [
        "EN",
        "FR",
        "DE",
        "ES",
        "PL"
      ],
      "booths": [
        {
          "language": "EN",
          "listeners": 220
        },
        {
          "language": "FR",
          "listeners": 90
        },
        {
          "language": "DE",
          "listeners": 60
        },
        {
          "language": "ES",
          "listeners": 45
        }
      ]
    },
    {
      "name": "Budget",
      "spoken": [
        "EN",
        "FR",
        "DE"
      ],
      "booths": [
        {
          "language": "EN",
          "listeners": 30
        },
        {
          "language": "FR",
          "listeners": 18
        },
        {
          "language": "DE",
          "listeners": 12
        }
      ]
    },
    {
      "name": "Fisheries",
      "spoken": [
        "EN",
        "ES",
        "PT"
      ],
      "booths": [
        {
          "language": "EN",
          "listeners": 25
        },
        {
          "language": "ES",
          "listeners": 40
        },
        {
          "language": "PT",
          "listeners": 15
        }
      ]
    }
  ],
  "interpreters": [
    {
      "name": "Alice Hart",
      "speaks": [
        "EN"
      ],
      "understands": [
        "FR",
        "PL"
      ],
      "seat": {
        "meeting": "Plenary",
        "booth": "EN"
      }
    },
    {
      "name": "Tom Reed",
      "speaks": [
        "EN"
      ],
      "understands": [
        "FR",
        "DE",
        "ES"
      ],
      "seat": {
        "meeting": "Plenary",
        "booth": "EN"
      }
    },
    {
      "name": "Claire Dubois",
      "speaks": [
        "FR"
      ],
      "understands": [
        "EN",
        "DE"
      ],
      "seat": {
        "meeting": "Plenary",
        "booth": "FR"
      }
    },
    {
      "name": "Luc Moreau",
      "speaks": [
        "FR"
      ],
      "understands": [
        "EN",
        "ES"
      ],
      "seat": {
        "meeting": "Plenary",
        "booth": "FR"
      }
    },
    {
      "name": "Jonas Weber",
      "speaks": [
        "DE"
      ],
      "understands": [
        "EN",
        "FR"
      ],
      "seat": {
        "meeting": "Plenary",
        "booth": "DE"
      }
    },
    {
      "name": "Petra Vogel",
      "speaks": [
        "DE"
      ],
      "understands": [
        "FR",
        "ES"
      ],
      "seat": {
        "meeting": "Plenary",
        "booth": "DE"
      }
    },
    {
      "name": "Inés Ortega",
      "speaks": [
        "ES"
      ],
      "understands": [
        "FR",
        "PT"
      ],
      "seat": {
        "meeting": "Plenary",
        "booth": "ES"
      }
    },
    {
      "name": "Mateo Ruiz",
      "speaks": [
        "ES"
      ],
      "understands": [
        "FR",
        "DE"
      ],
      "seat": {
        "meeting": "Plenary",
        "booth": "ES"
      }
    },
    {
      "name": "Nora Quinn",
      "speaks": [
        "EN"
      ],
      "understands": [
        "FR",
        "DE"
      ],
      "seat": {
        "meeting": "Budget",
        "booth": "EN"
      }
    },
    {
      "name": "Sam Okafor",
      "speaks": [
        "EN",
        "FR"
      ],
      "understands": [
        "DE"
      ],
      "seat": {
        "meeting": "Budget",
        "booth": "EN"
      }
    },
    {
      "name": "Agnès Nowak",
      "speaks": [
        "FR"
      ],
      "understands": [
        "EN",
        "DE",
        "PL"
      ],
      "seat": {
        "meeting": "Budget",
        "booth": "FR"
      }
    },
    {
      "name": "Yves Marchand",
      "speaks": [
        "FR"
      ],
      "understands": [
        "EN"
      ],
      "seat": {
        "meeting": "Budget",
        "booth": "FR"
      }
    },
    {
      "name": "Katrin Lange",
      "speaks": [
        "DE"
      ],
      "understands": [
        "EN",
        "FR"
      ],
      "seat": {
        "meeting": "Budget",
        "booth": "DE"
      }
    },
    {
      "name": "Emil Brandt",
      "speaks": [
        "DE"
      ],
      "understands": [
        "EN"
      ],
      "seat": {
        "meeting": "Budget",
        "booth": "DE"
      }
    },
    {
      "name": "Grace Lim",
      "speaks": [
        "EN"
      ],
      "understands": [
        "ES",
        "PT"
      ],
      "seat": {
        "meeting": "Fisheries",
        "booth": "EN"
      }
    },
    {
      "name": "Owen Price",
      "speaks": [
        "EN"
      ],
      "understands": [
        "ES"
      ],
      "seat": {
        "meeting": "Fisheries",
        "booth": "EN"
      }
    },
    {
      "name": "Lucía Vega",
      "speaks": [
        "ES"
      ],
      "understands": [
        "EN",
        "FR"
      ],
      "seat": {
        "meeting": "Fisheries",
        "booth": "ES"
      }
    },
    {
      "name": "Pablo Soler",
      "speaks": [
        "ES"
      ],
      "understands": [
        "EN"
      ],
      "seat": {
        "meeting": "Fisheries",
        "booth": "ES"
      }
    },
    {
      "name": "Rui Costa",
      "speaks": [
        "PT"
      ],
      "understands": [
        "EN",
        "ES"
      ],
      "seat": {
        "meeting": "Fisheries",
        "booth": "PT"
      }
    },
    {
      "name": "Beatriz Lopes",
      "speaks": [
        "PT",
        "ES"
      ],
      "understands": [
        "FR"
      ]
    },
    {
      "name": "Hanna Roth",
      "speaks": [
        "DE"
      ],
      "understands": [
        "EN",
        "IT"
      ]
    }
  ]
}
