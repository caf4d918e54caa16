#!/usr/bin/env python3
"""A sweep finishes when memory is full of records that are large by one text, many, or numbers."""
from support.large_records import shape, sweep_when_memory_is_full

sweep_when_memory_is_full(*shape(texts=1, size=20_000))
sweep_when_memory_is_full(*shape(texts=1, size=130_000))
sweep_when_memory_is_full(*shape(texts=199, size=600))
sweep_when_memory_is_full(*shape(texts=1, size=8_000, numbers=198))
