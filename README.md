# The Surprise Exam

A guessing contest between a teacher and a class, played in the terminal.
