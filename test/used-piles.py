#!/usr/bin/env python3
"""Uses the routes behind piles of sessions that were left open or finished."""
import piles

piles.run(piles.USED)
