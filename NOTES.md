# Notes

## Open questions about the spec
- **What makes an exam "expected"?** Here it's expected if the class crammed for it, if the class
  accused the teacher that day, or if it falls on Friday.
- **What does the accusation do?** Here it's a bet of 5 points that the exam is today, and the class
  has one for each week. It can't be made on Friday, when everybody knows.

## Rules that must always hold
1. Exactly one exam happens each week, on Friday at the latest.
2. An expected exam scores nothing for the teacher.
3. The class accuses at most once a week.
4. The computer's chances are exact fractions that add up to one, and it draws by those chances.
5. The computer draws its choice before it reads mine, and sticks to it.
6. The computer plays the best mix: no way of playing beats par against it on average.
7. What the report card says a rival could have scored against my habits is exactly the most that
   one could.
