{
  "tools": [
    {
      "name": "80° rougher",
      "use": "roughing",
      "cutter": [
        [3, 870], [48, 526], [234, 234], [526, 48], [870, 3], [11828, 962], [12353, 12353],
        [962, 11828]
      ],
      "holder": [
        [2000, 2500], [16000, 4000], [20000, 12000], [20000, 40000], [4000, 40000],
        [2000, 12000]
      ]
    },
    {
      "name": "35° finisher",
      "use": "finishing",
      "cutter": [
        [1, 421], [65, 181], [260, 25], [509, 15], [715, 154], [6872, 8034], [7038, 18154],
        [524, 10407]
      ],
      "holder": [
        [1500, 5000], [4000, 6000], [16000, 22000], [16000, 40000], [3000, 40000], [1500, 16000]
      ]
    },
    {
      "name": "3 mm parting blade",
      "use": "grooving",
      "cutter": [
        [0, 200], [60, 60], [200, 0], [2800, 0], [2940, 60], [3000, 200], [3000, 17000],
        [0, 17000]
      ],
      "holder": [
        [0, 17000], [12000, 17000], [12000, 40000], [0, 40000]
      ]
    },
    {
      "name": "2 mm groover",
      "use": "grooving",
      "cutter": [
        [0, 0], [2000, 0], [2000, 3500], [0, 3500]
      ],
      "holder": [
        [0, 3500], [9000, 3500], [9000, 40000], [0, 40000]
      ]
    },
    {
      "name": "60° threader",
      "use": "grooving",
      "cutter": [
        [0, 0], [1732, 3000], [-1732, 3000]
      ],
      "holder": [
        [-1732, 3000], [10000, 3000], [10000, 40000], [-1732, 40000]
      ]
    }
  ]
}
