#!/usr/bin/env python3
"""Checks in Chromium how the history is worded for songs that an earlier release saved. The data is
that of before_hidden_text.py. src/progress.tests has the wording for new songs."""
from browser import open_tab
from built_server import running, signed_in


def check_saved_hidden_characters(tab, song):
    """Di's name and the song's title each have one."""
    def bo_reads(sentence):
        tab.sign_in("bo@example.com")
        tab.visit(f"/songs/{song}")
        assert tab.texts(".why p") == tab.texts(".history li:first-child p") == [sentence], tab.texts(".why p")

    bo_reads("Admin gave Di a fixed share of 12.50%.")

    # An <input> drops the title's line feed, which mustn't count as changing it.
    tab.sign_in("admin@example.com")
    tab.visit(f"/songs/{song}/edit")
    tab.type("[inputmode=decimal]", "21")
    tab.click("button", "Save")
    tab.wait_for(".why")
    bo_reads("Admin changed Di's fixed share from 12.50% to 21.00%.")


def check_older_entries(tab, song):
    """The song's latest edit changed the IPI number too, which wasn't recorded then."""
    tab.visit(f"/songs/{song}")
    assert tab.texts(".history li:nth-child(1) p") == [
        "Admin added Ed.",
        "Admin changed the title or the artist.",
        "Admin changed Harbor Music's fixed share from 10.00% to 15.00%.",
    ]
    assert tab.texts(".history li:nth-child(2) p") == [
        "Admin changed the reason or the payment details of Harbor Music's fixed share."
    ]


with running("before_hidden_text.tar.gz"), open_tab() as tab:
    songs = signed_in("admin@example.com").songs()
    check_saved_hidden_characters(tab, songs["Tin\nRoof"])
    check_older_entries(tab, songs["High Tide"])
