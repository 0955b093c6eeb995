"""Builds a log's bytes without the program, for the scripts beside this one."""
import struct
import zlib

TIME = "2027-01-06T08:30:00Z"


def payload(number):
    value = f'{{"name":"pH","number":"7.{number}"}}'
    return f'{{"tank":"reef","time":"{TIME}","values":[{value}]}}'.encode()


def record(at, number):
    json = payload(number)
    parts = struct.pack("<I", len(json)), json
    return b"".join(part + struct.pack("<I", zlib.crc32(part, at)) for part in parts)
