{"objects": [
  {"name": "Sardine", "size": "20 cm long", "outline": "M0 10 Q30 -10 70 10 L85 0 V20 L70 10 Q30 30 0 10 Z"},
  {"name": "Eel", "size": "1 m long", "outline": "M0 0 L100 0 L100 16 L0 16 Z"},
  {"name": "Cod", "size": "1.1 m long", "outline": "M0 0 L100 0 L100 16 L0 16 Z"},
  {"name": "Barge", "size": "80 m long", "outline": "M0 0H80V10H0Z",
    "compare": [{"with": "Sardine"}, {"with": "Eel"}, {"with": "Cod"}]}
]}
