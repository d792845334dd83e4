{"objects": [
  {"name": "לווייתן כחול", "size": "30 m", "outline": "M0 0h4v1z"}
]}
