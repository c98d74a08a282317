#!/usr/bin/env python3
"""Works through the sample conference in the built program."""
from terminal import Terminal

terminal = Terminal("--sample", "summit")
terminal.press("", "Plenary")
terminal.quit()
