"""Fills memory with large records, and checks that a sweep still removes their detail."""
from support.archive import small_server, sweep
from support.files import is_in_files
from support.server import call, send


def sweep_when_memory_is_full(fields, values, file_first=lambda record: 0):
    """Files these values, and a secret that's due to be erased, until the server has no room.
    `file_first` may add records of its own before that, and returns how many."""
    secret = {"name": "secret", "kind": "text", "steps": [{"event": "filed", "keep": "nothing"}]}
    record = {"case": "c1", "values": values | {"secret": "Medlar Road"}}

    # A full server may turn away any large request. With `once`, this one is still compared with
    # every version of every record.
    small = {"case": "c1", "values": {"secret": "Medlar Road"}}
    with small_server():
        call("officer", "PUT", "/forms/f", {"fields": fields + [secret]}, 201)
        call("officer", "POST", "/forms/f/records", small, 201)
        count = 1 + file_first(record)
        while (status := send("officer", "POST", "/forms/f/records", record)[0]) == 201:
            count += 1
        assert status in (503, 507) and is_in_files(b"Medlar Road")
        call("officer", "POST", "/forms/f/records", small | {"once": True}, 200)

        assert sweep()["records_faded"] == count
        call("officer", "POST", "/forms/f/records", small | {"once": True}, 409)
        assert not is_in_files(b"Medlar Road")


def shape(texts, size, numbers=0):
    """Returns the fields and the values of a record that stays large as it fades."""
    fields, values = [], {}
    for n in range(texts + numbers):
        kind, keep, value = "number", {"band": 1000}, 10**15 - 1
        if n < texts:
            kind, keep, value = "text", {"prefix": size - 1}, "x" * size
        fields.append({"name": f"f{n}", "kind": kind, "steps": [{"event": "filed", "keep": keep}]})
        values[f"f{n}"] = value
    return fields, values
