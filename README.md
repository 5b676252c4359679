# sixtyfour

A Stet package that compiles the rules of a placement game into bitwise operations, and plays 64 games in each word to measure how fair its board and openings are.
