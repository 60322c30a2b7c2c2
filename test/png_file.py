"""Decodes the program's PNG files with Python's zlib."""
import pathlib
import struct
import zlib


def read_png(path):
    """Returns the rows of an unfiltered RGB picture, after checking every checksum."""
    data, at, chunks = pathlib.Path(path).read_bytes(), 8, {}
    assert data[:8] == b"\x89PNG\r\n\x1a\n"
    while at < len(data):
        (size,) = struct.unpack_from(">I", data, at)
        body = data[at + 4 : at + 8 + size]
        assert struct.unpack_from(">I", data, at + 8 + size) == (zlib.crc32(body),)
        chunks[body[:4]] = chunks.get(body[:4], b"") + body[4:]
        at += 12 + size
    width, height = struct.unpack_from(">II", chunks[b"IHDR"])
    raw, stride = zlib.decompress(chunks[b"IDAT"]), 1 + 3 * width
    assert len(raw) == height * stride and not any(raw[::stride])
    return [raw[y * stride + 1 : (y + 1) * stride] for y in range(height)]
