{"objects": [
  {"name": "Worm", "size": "1 mm long", "outline": "M0 5q5-10 10 0t10 0t10 0t10 0"},
  {"name": "Fish", "size": "45 cm long", "outline": "M0 10 Q30 -10 70 10 L85 0 V20 L70 10 Q30 30 0 10 Z"}
]}
