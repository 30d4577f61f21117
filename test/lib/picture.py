"""Reads the pixels of a screenshot."""
import struct
import zlib


class Picture:
    def __init__(self, png):
        self.width, self.height, depth, kind = struct.unpack(">IIBB", png[16:26])
        assert (depth, kind) == (8, 2), "a screenshot has three bytes to a pixel"
        packed, at = b"", 8
        while at < len(png):
            size, name = struct.unpack(">I4s", png[at : at + 8])
            packed += png[at + 8 : at + 8 + size] if name == b"IDAT" else b""
            at += size + 12

        # Each row begins with a byte that says how it's filtered, where 2 is by the row above.
        filtered, stride = zlib.decompress(packed), 3 * self.width + 1
        self.rows, row = [], bytes(stride - 1)
        for start in range(0, len(filtered), stride):
            assert filtered[start] == 2, "a quick screenshot has only that filter"
            row = bytes([(a + b) & 255 for a, b in zip(row, filtered[start + 1 : start + stride])])
            self.rows.append(row)

    def pixels(self, box, margin=0):
        """The red, green and blue of each pixel in a box, which has to be in the picture."""
        left, top = round(box["left"]) - margin, round(box["top"]) - margin
        right, bottom = round(box["right"]) + margin, round(box["bottom"]) + margin
        assert 0 <= left and 0 <= top and right <= self.width and bottom <= self.height, box
        rows = self.rows[top:bottom]
        return [tuple(row[3 * x : 3 * x + 3]) for row in rows for x in range(left, right)]
