"""Checks a choice against the parameters of its search, as a fitter could by hand."""


def loads_in(reports):
    return [[bearing["load_n"] for bearing in report["bearings"]] for report in reports]


def margin_of(all_limits, reports):
    return min(
        min(load_n - limits.get("min_load_n", 0), limits["max_load_n"] - load_n)
        for loads_n in loads_in(reports)
        for load_n, limits in zip(loads_n, all_limits, strict=True)
    )


def check_choice(params, choice):
    shims = params["shims"]
    # These lists have an item for each bearing, and then one for each foot.
    pads = params["limits"] + [each for each in params.get("body_limits", []) for _foot in range(2)]
    stacks = sum(choice["foot_shim_counts"], choice["shim_counts"])
    heights_um = sum(choice["feet_um"], choice["shims_um"])
    for limits, counts, um in zip(pads, stacks, heights_um, strict=True):
        assert sum(n * shim["thickness_um"] for n, shim in zip(counts, shims, strict=True)) == um
        assert min(counts) >= 0 and um <= limits.get("max_shims_um", 0)
    for shim, picked, counts in zip(shims, choice["pick_list"], zip(*stacks), strict=True):
        assert picked == sum(limits.get("stacks", 1) * n for limits, n in zip(pads, counts))
        assert picked <= shim["count"]

    assert len(choice["conditions"]) == len(params["conditions"])
    assert 0 <= choice["margin_n"] == margin_of(params["limits"], choice["conditions"])
