"""Works out rates and trends in exact fractions, from README.md's words, for the scripts.

Each point is a (day, centimetres) pair, and day 0 is 1990-01-01.
"""
from datetime import date, timedelta
from fractions import Fraction
from math import isqrt

T = {
    1: "12.706", 2: "4.303", 3: "3.182", 4: "2.776", 5: "2.571", 6: "2.447", 7: "2.365", 8: "2.306",
    9: "2.262", 10: "2.228", 12: "2.179", 15: "2.131", 20: "2.086", 30: "2.042", 60: "2.000",
    120: "1.980",
}


def date_of(day):
    return date(1990, 1, 1) + timedelta(days=day)


def yearly(centimetres_per_day):
    exact = centimetres_per_day * Fraction("3652.5")
    return int(exact + Fraction(1 if exact > 0 else -1, 2))


def mean_on(wanted, points):
    distances = [centimetres for day, centimetres in points if day == wanted]
    return Fraction(sum(distances), len(distances))


def rate_words(points):
    first, last = min(points)[0], max(points)[0]
    end_point = (mean_on(last, points) - mean_on(first, points)) / (last - first)
    mean_day = Fraction(sum(day for day, _ in points), len(points))
    covariance = sum((day - mean_day) * centimetres for day, centimetres in points)
    variance = sum((day - mean_day) ** 2 for day, _ in points)
    return f"{yearly(end_point)} {yearly(covariance / variance)}"


def band(points):
    n = len(points)
    mean_day = Fraction(sum(day for day, _ in points), n)
    mean_centimetres = Fraction(sum(centimetres for _, centimetres in points), n)
    centred = [
        ((day - mean_day) / Fraction("365.25"), (centimetres - mean_centimetres) * 10)
        for day, centimetres in points
    ]
    spread = sum(years**2 for years, _ in centred)
    slope = sum(years * millimetres for years, millimetres in centred) / spread
    residuals = sum((millimetres - slope * years) ** 2 for years, millimetres in centred)
    t = Fraction(T[max(key for key in T if key <= n - 2)])
    square = t**2 * residuals / ((n - 2) * spread)
    below = isqrt(int(square))
    return below + (square >= (below + Fraction(1, 2)) ** 2)


def trend_words(points):
    """The points are on three or more dates."""
    first, last = min(points)[0], max(points)[0]
    rates, error = rate_words(points), band(points)
    regression = int(rates.split()[1])
    verdict = (
        "short" if last - first < 730
        else "retreat" if regression + error < 0
        else "advance" if regression - error > 0
        else "unclear"
    )
    return f"{len(points)} {date_of(first)} {date_of(last)} {rates} {error} {verdict}"
