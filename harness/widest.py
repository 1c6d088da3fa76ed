"""The widest experiment: the most versions, measures and exclusions, with the longest names."""
VERSIONS = [f"{n:v>64}" for n in range(20)]
MEASURES = [f"{n:m>64}" for n in range(20)]
FLAG = "f" * 64
WINNER = 7


def visitor(n):
    return f"{n:0128}"


def values(n):
    """Every version has the same values, except that the winner's first measure is 1 higher."""
    row = dict.fromkeys(MEASURES, -999_999_999.999_999 + n // 20 % 2)
    row[MEASURES[0]] = n // 20 % 2 + (n % 20 == WINNER)
    return row


def set_up(client, analyst):
    """Creates the experiment and seals its plan, and returns its path. The analyst is ana."""
    versions = [{"name": name, "weight": 1_000_000} for name in VERSIONS]
    design = {"title": "t" * 200, "versions": versions, "analysts": ["ana"]}
    path = "/experiments/" + client.call("/experiments", design, 201)["id"]
    measures = [{"name": MEASURES[0], "kind": "amount", "purpose": "primary"}] + [
        {"name": name, "kind": "amount", "purpose": "guardrail", "max_loss": 0.5}
        for name in MEASURES[1:]
    ]
    exclusions = [
        {"type": "outside", "reason": f"{n:r>64}", "measure": MEASURES[-1], "min": -1e9, "max": 1e9}
        for n in range(49)
    ] + [{"type": "flag", "reason": FLAG}]
    plan = {"measures": measures, "exclusions": exclusions, "thresholds": {"min_visitors": 2}}
    analyst.call(path + "/plan", plan, 201)
    assert client.call(path + "/report")["visitors_needed"] == 2 * len(VERSIONS)
    return path
