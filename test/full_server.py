#!/usr/bin/env python3
"""As much of slow/full_server.py as takes under a minute."""
import os
import sys

sys.path.insert(0, os.path.join(os.path.dirname(os.path.abspath(__file__)), "..", "slow"))
from full_server import everyone_in_the_trial

everyone_in_the_trial(os.environ["PROGRAM"], "48M", 3_000, seconds=10)
