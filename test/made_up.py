"""Made-up villages and calls, for the scripts in this folder and in slow/.

A place is a latitude and a longitude. Villages are numbered by their places, and village 7's id is v7.
"""
import datetime
import itertools
import math

farms = itertools.count()


def side_for(villages):
    """Returns the side, in degrees, of a square in which that many villages are about 3 km apart."""
    return math.sqrt(villages) * 3 / 111


def scatter(rng, count, side, south, west=34):
    """Returns places that are scattered over a square."""
    return [(south + rng.uniform(0, side), west + rng.uniform(0, side)) for _ in range(count)]


def by_id(places):
    return {f"v{n}": place for n, place in enumerate(places)}


def nearest(places, center, count):
    """Returns the `count` villages that are nearest to `center`."""
    return sorted(range(len(places)), key=lambda n: math.dist(places[n], center))[:count]


def villages_in(clusters):
    return {int(village["id"][1:]) for cluster in clusters for village in cluster["villages"]}


def call(village_id, problem, day, farm=None, crop="maize"):
    """Returns a call's body. It's from a new farm, unless one is given."""
    return {"farm": farm or f"farm {next(farms)}", "village": village_id, "crop": crop, "problem": problem,
            "day": str(day)}


def calls_before(last_day, heard):
    """Returns a call for each village, problem and age in days that was `heard`."""
    return [call(f"v{village}", problem, last_day - datetime.timedelta(age)) for village, problem, age in heard]


def far_apart_days():
    """Yields days so far apart that a scan through one reads none of the calls that were made up for another."""
    return (datetime.date(2001, 1, 1) + datetime.timedelta(140 * n) for n in itertools.count())
