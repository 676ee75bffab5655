"""Reads the colors in a picture, and compares them."""
import struct
import zlib


def pixels(png):
    width, height, _, kind = struct.unpack(">IIBB", png[16:26])
    step, at, packed = {2: 3, 6: 4}[kind], 8, b""
    while at < len(png):
        size, name = struct.unpack(">I4s", png[at:at + 8])
        if name == b"IDAT":
            packed += png[at + 8:at + 8 + size]
        at += size + 12

    # Each byte is stored as its difference from a guess, and a row's first byte says which guess.
    data, rows, above = iter(zlib.decompress(packed)), [], [0] * step * (width + 1)
    for _ in range(height):
        method, row = next(data), [0] * step
        for i in range(step * width):
            left, up, corner = row[i], above[i + step], above[i]
            guess = (0, left, up, (left + up) // 2)[method] if method < 4 else min(
                left, up, corner, key=lambda it: abs(left + up - corner - it))
            row.append((next(data) + guess) % 256)
        rows.append([tuple(row[i:i + 3]) for i in range(step, len(row), step)])
        above = row
    return rows


def contrast(one, other):
    """WCAG's ratio, from 1 to 21."""
    def luminance(color):
        linear = [c / 255 / 12.92 if c <= 10 else ((c / 255 + 0.055) / 1.055) ** 2.4 for c in color]
        return 0.2126 * linear[0] + 0.7152 * linear[1] + 0.0722 * linear[2]
    darker, lighter = sorted([luminance(one), luminance(other)])
    return (lighter + 0.05) / (darker + 0.05)
