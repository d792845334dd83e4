{"title": "ים 123\u2007456\u2007789", "objects": [
  {"name": "דג 123\u00a0456\u00a0789", "size": "1 m", "outline": "M0 0h4v1z", "caption": "הוא שוקל 123\u202f456\u202f789 גרם."},
  {"name": "כריש 123\u2007456\u2007789", "size": "2 m", "outline": "M0 0h4v1z", "caption": "הוא שוקל 123\u00a0456\u00a0789 גרם."},
  {"name": "לווייתן 123\u202f456\u202f789", "size": "4 m", "outline": "M0 0h4v1z", "compare": [
    {"with": "דג 123 456 789", "text": "הוא שוקל 123\u2007456\u2007789 גרם."},
    {"with": "כריש 123 456 789"}
  ]}
]}
