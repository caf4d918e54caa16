#!/usr/bin/env python3
"""A sweep finishes in an archive that's full of records of drawn shapes. A script in slow/ draws more."""
from support.drawn_shapes import dates_and_numbers, long_texts, small_numbers, sweep_what_is_accepted

sweep_what_is_accepted(small_numbers, are_steps_added_later=False)
sweep_what_is_accepted(dates_and_numbers, are_steps_added_later=False)
sweep_what_is_accepted(small_numbers, are_steps_added_later=True)
sweep_what_is_accepted(long_texts, are_steps_added_later=True)
