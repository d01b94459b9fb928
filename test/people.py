"""Signs people in, merges them and fills their settings, for the scripts beside this file."""
from service import FRONT_END, call

SETTINGS = 100


def sign_in(subject, employer=None, addresses=(), issuer="sso"):
    """Returns the reply, with the `report` that was sent."""
    report = {"issuer": issuer, "subject": subject, "employer": employer, "addresses": addresses}
    return {**call(FRONT_END, "POST /sign-ins", body=report), "report": report}


def again(person):
    return sign_in(**person["report"])


def merge(mine, other, status=None, **body):
    body["other_token"] = use_for_merge(other)
    return call(use_for_merge(mine), "POST /me/merges", body=body, status=status)


def use_for_merge(person):
    """Returns a token. A sign-in proves only one merge, so a person signs in again for later ones."""
    proof = again(person) if person.get("has_merged") else person
    person["has_merged"] = True
    return proof["token"]


def name(owner, i):
    """One of the longest names for a setting or a group."""
    return f"{owner}-{i}".rjust(100, "n")


def put(person, setting, value):
    call(person["token"], "PUT /me/settings/{}", setting, body={"value": value})


def longest_value(ending=""):
    """JSON takes six bytes for each \\x01."""
    return ending.rjust(1000, "\x01")


def fill(person, value=longest_value(), names_of=None):
    """Gives it the most settings, and returns their names. Those with the same `names_of` clash."""
    owner = person["identity"] if names_of is None else names_of
    names = [name(owner, i) for i in range(SETTINGS)]
    for setting in names:
        put(person, setting, value)
    return names
