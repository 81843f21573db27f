"""What the scripts beside this know of the game: some of its sheets, and parts of its page."""

# The cords of Day 1's answer, as in "red-1-3". Each panel is given by its inputs' outputs.
FIRST_ANSWER = [
    f"{panel}-{socket}-{output}"
    for panel, outputs in {"red": "312654", "blue": "652431", "green": "456123"}.items()
    for socket, output in enumerate(outputs, 1)
]

# A saved sheet whose cords all run straight across. That's never the answer, but it takes as long
# to check as one.
STRAIGHT_ACROSS = ("o......" * 5 + "o") * 3

HINT_BUTTON = ".tools > button:last-child"

# JavaScript for the open logbook's solved, unaided and begun notebooks, as in "0 0 3,000".
TOTALS = "[...document.querySelectorAll('.totals dd')].map(it => it.textContent).join(' ')"
