"""Searches the bytes of the server's data and its log, which are in the script's folder."""
import datetime
import pathlib


def is_in_files(*spellings):
    contents = [path.read_bytes() for path in pathlib.Path().rglob("*") if path.is_file()]
    return any(spelling in each for spelling in spellings for each in contents)


def is_number_in_files(n):
    """The store writes a number's significant bytes, lowest first."""
    return is_in_files(str(n).encode(), n.to_bytes(8, "little").rstrip(b"\0"))


def is_date_in_files(text):
    """The store writes a date as its days since 1970. Thousands of years on, that's a marker and
    three bytes, which are enough not to be there by chance."""
    days = (datetime.date.fromisoformat(text) - datetime.date(1970, 1, 1)).days
    return is_in_files(text.encode(), b"\x1a" + days.to_bytes(3, "little"))
