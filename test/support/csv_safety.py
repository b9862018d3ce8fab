"""Checks what has to hold of every CSV that the program writes."""
import csv
import io
import re
from itertools import zip_longest

from support.seeds import seen


def check_csv(output):
    """Below the headings, a cell has only the quotes that it needs, and can't be run as a formula."""
    stream = io.StringIO(output)
    next(csv.reader(stream))
    below = stream.read()
    rows = list(csv.reader(io.StringIO(below)))

    def quoted(cell):
        return '"' + cell.replace('"', '""') + '"' if re.search('[,"\r\n]', cell) else cell

    for line, row in zip_longest(below.splitlines(), rows):
        assert line == ",".join(map(quoted, row)), line

        # A spreadsheet that's set to another separator can start a cell inside one of ours.
        for cell in row:
            is_loss = re.fullmatch(r"-\d+(\.\d+)?", cell)
            assert is_loss or not re.search(r"""^[\t\r\n]|(^|[,;\t\r\n])[ "]*[-+=@]""", cell), cell
            seen.update({"loss in a CSV": bool(is_loss)})
