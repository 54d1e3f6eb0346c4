It Will Fit Somehow: a notebook
{
  "evening": {
    "seen": [],
    "said": [
      "Let's put a tape on her, and then on the door."
    ]
  },
  "marks": {},
  "found": [
    "somehow"
  ]
}
