{"title": "מ-Krill עד לווייתן!", "objects": [
  {"name": "Krill", "size": "6 cm", "outline": "M0 0h4v1z", "caption": "Small, but many (about 400 trillion)."},
  {"name": "דולפין", "size": "2.5 m long", "outline": "M0 0h4v1z", "caption": "אוכל 15 kg של דגים כל יום!"},
  {"name": "Dugong عروس البحر", "size": "3 m", "outline": "M0 0h4v1z", "caption": "In Arabic it's called عروس البحر, or bride of the sea."},
  {"name": "الأوركا (Orca)", "size": "8 m", "outline": "M0 0h4v1z", "caption": "تصل سرعتها إلى 56 km/h (أحيانا أكثر)."},
  {"name": "鲸鲨", "size": "12 m", "outline": "M0 0h4v1z", "caption": "最大的鱼。"},
  {"name": "לווייתן כחול", "size": "30 m", "outline": "M0 0h4v1z", "caption": "הלווייתן הכחול הוא בעל החיים הגדול ביותר שחי אי פעם על פני כדור הארץ, ושמו Balaenoptera musculus ניתן לו בשנת 1758."},
  {"name": "52 Hz לווייתן", "size": "31 m", "outline": "M0 0h4v1z", "caption": "52 הרץ: הקול של Blue whale בודד."},
  {"name": "Titanic\u200f", "size": "269 m", "outline": "M0 0h4v1z", "caption": "The end."}
]}
