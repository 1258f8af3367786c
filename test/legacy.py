#!/usr/bin/env python3
"""Pins down what the older module does by itself, mistakes included."""

import sys
import unittest
from decimal import Decimal
from pathlib import Path

sys.dont_write_bytecode = True
sys.path.insert(0, str(Path(__file__).resolve().parent.parent / "legacy"))

from condo_count import Ballot, RollError, Rule, Unit, count_motion, read_roll

HEADER = "unit,building,share,owners\n"
ROLL = read_roll(HEADER + "1,East,33.33,Ann; Al\n2,East,33.33,Bo\n3,West,33.34,Cy\n")
QUORUM = Rule(
    is_quorum=True, by_units=False, of_roll=True, percent=50, strict=True, building=None
)
TWO_THIRDS = QUORUM._replace(is_quorum=False, of_roll=False, percent=Decimal("66.7"), strict=False)


def count(*ballots, rule=TWO_THIRDS):
    ballots = [Ballot(*ballot.split()) for ballot in ballots]
    result = count_motion(ROLL, {("1", "Pat")}, ballots, [QUORUM, rule])
    return " ".join([result.outcome, *map(str, result.percents)])


class Roll(unittest.TestCase):
    def test_reads_a_spreadsheet_export(self):
        text = '\ufeffowners,unit,share,building,phone\r\n,,,,\r\n"Lee, Ann; Al", 1 ,2.50,East,5\r\n'
        self.assertEqual(read_roll(text), [Unit("1", "East", "2.50", ["Lee, Ann", "Al"], 3)])

    def test_refuses_a_broken_file(self):
        for text, line in [("", 1), (HEADER + "1,East,5,Ann,Al", 2), (HEADER + '1,East,5,"A', 2)]:
            with self.assertRaises(RollError) as caught:
                read_roll(text)
            self.assertEqual(caught.exception.line, line)


class Count(unittest.TestCase):
    def test_needs_a_quorum(self):
        self.assertEqual(count("1 Ann yes"), "no_quorum 33.3 100.0")
        self.assertEqual(count(), "no_quorum 0.0 0.0")

    def test_rounds_up_to_two_thirds(self):
        self.assertEqual(count("1 Ann yes", "2 Bo yes", "3 Cy no"), "passed 100.0 66.7")

    def test_counts_an_abstention_only_for_quorum(self):
        self.assertEqual(count("1 Ann yes", "2 Bo abstain"), "passed 66.7 100.0")

    def test_counts_a_proxy_beside_the_owner(self):
        self.assertEqual(count("1 Ann no", "1 Pat yes", "2 Pat yes"), "failed 66.7 50.0")

    def test_takes_the_first_joint_owner(self):
        self.assertEqual(count("1 Al yes", "1 Ann no", "2 Bo yes"), "passed 66.7 100.0")

    def test_counts_the_units_of_one_building(self):
        rule = TWO_THIRDS._replace(by_units=True, of_roll=True, building="East")
        self.assertEqual(count("1 Ann yes", "3 Cy yes", rule=rule), "failed 66.7 50.0")


unittest.main()
