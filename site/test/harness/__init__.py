"""What the scripts in site/test share. Like the page's code, all of it counts beats from 0.

chromium.py serves the built page and opens it, and player.js makes the moves that moves.py spells.
recording.py and recorder.js record the page's sound, and hearing.py says what's in a recording.
looking.py and looker.js read the page's pixels.
"""
