"""Plain calculations that the scripts compare the built program's JSON with."""


def name_of(column):
    return column["table"], column["column"]


def check_join(left, right, reported, matched_rows):
    """`left` and `right` have each value's rows. `matched_rows` is what was reported of the left's."""
    shared = left.keys() & right.keys()
    assert reported["shared_values"] == len(shared), reported
    assert reported["inner_join_rows"] == sum(left[v] * right[v] for v in shared), reported
    assert matched_rows == sum(left[v] for v in shared), reported
