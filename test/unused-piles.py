#!/usr/bin/env python3
"""Uses the routes behind piles of bookings that were missed, canceled or left at once."""
import piles

piles.run(piles.UNUSED)
