#!/usr/bin/env python3
"""A sweep finishes when memory is full, and records have as many versions as they may."""
import concurrent.futures
import json

from support.large_records import shape, sweep_when_memory_is_full
from support.server import send


def file_with_versions(record):
    """Files a record and gives it 20 versions, or as many as there's room for. Returns how many."""
    status, text = send("officer", "POST", "/forms/f/records", record)
    versions = 0
    while status in (200, 201):
        versions += 1
        if versions == 20:
            return versions
        change = {"version": versions, "reason": "amended", "subject": "s1"}
        status, text = send("officer", "POST", f"/records/{json.loads(text)['id']}/corrections", change)
    assert status in (503, 507), (status, text)
    return versions


def fill_with_versions(record):
    count = 0
    while (versions := file_with_versions(record)) == 20:
        count += 1
    return count + (versions > 0)


def file_small_records(record):
    """A batch of these has few bytes of values, but thousands of versions."""
    small = record | {"values": {"secret": record["values"]["secret"]}}
    with concurrent.futures.ThreadPoolExecutor(4) as pool:
        assert set(pool.map(file_with_versions, [small] * 300)) == {20}
    return 300


sweep_when_memory_is_full(*shape(texts=1, size=131_000), fill_with_versions)
sweep_when_memory_is_full(*shape(texts=199, size=640), fill_with_versions)
sweep_when_memory_is_full(*shape(texts=1, size=131_000), file_small_records)
