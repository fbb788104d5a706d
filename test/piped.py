"""Watches a command that writes a tar archive, and sets its speed by reading that in steps."""
import tarfile

from harness import copying, counts, watching

# tar is ahead of the reader by what the pipe and the buffers hold, which is fewer files than this.
LEAD = 200


def watch_archive(command, options=(), step=100):
    """Returns the archive's files, and each report with the least and the most of them that the copy
    may have got past at the time.
    """
    files, bounds, least = [], [], 0

    def bound_reports(count, most):
        bounds.extend([(least, most)] * (count - len(bounds)))

    # The shell waits for the tool at the start, and for the reader at the end.
    script = f"read go; {command} && exec >/dev/null && cat"
    with copying("sh", "-c", script) as copy, watching(copy, *options) as tool:
        bound_reports(tool.wait_for_sample(), LEAD)
        copy.resume()
        for member in tarfile.open(fileobj=copy.stdout, mode="r|"):
            if not member.isdir():
                files.append(member.name)
                if len(files) % step == 0:
                    bound_reports(tool.wait_for_sample(), len(files) + LEAD)
                    least = len(files) - 1
        copy.stdout.read()
        copy.stdin.close()
        assert copy.wait(30) == 0
        shown = tool.wait_for_end()

    bound_reports(len(shown) - 1, len(files) + LEAD)
    bound_reports(len(shown), len(files))
    reports = [(report, *bound) for report, bound in zip(shown, bounds, strict=True)]
    for report, _, most in reports:
        assert sum(counts(report)) == len(files) and counts(report)[0] < most, (most, report)
    return files, reports


def during(first, end, reports):
    """Returns the reports for which the copy was surely among the files first..end."""
    found = [report for report, least, most in reports if first <= least and most <= end]
    assert found, (first, end)
    return found
