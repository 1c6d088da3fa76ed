"""A test of a checkout page with two versions, in calls that every release has accepted."""
VERSIONS = ["current", "redesign"]
BOUGHT = {"name": "bought", "kind": "rate", "purpose": "primary"}


def design(analyst="ana"):
    versions = [{"name": name} for name in VERSIONS]
    return {"title": "Checkout", "versions": versions, "analysts": [analyst]}


def add_sealed(client, analyst, plan):
    """Creates a test and seals its plan, and returns its path. The analyst is ana."""
    path = "/experiments/" + client.call("/experiments", design(), 201)["id"]
    analyst.call(path + "/plan", plan, 201)
    return path


def add_cleaned(client, analyst, plan, batches):
    """Also uploads and finishes it. A batch is two maps by visitor: of versions, and of values."""
    path = add_sealed(client, analyst, plan)
    for seen, did in batches:
        exposures = [{"visitor": visitor, "version": version} for visitor, version in seen.items()]
        client.call(path + "/exposures", {"exposures": exposures})
        results = [{"visitor": visitor, "values": values} for visitor, values in did.items()]
        analyst.call(path + "/results", {"results": results})
    analyst.call(path + "/finish", {})
    return path
