#!/usr/bin/env python3
"""Checks in Chromium that nothing that was typed turns the app's words around. The data is that of
before_hidden_text.py."""
import tarfile
from pathlib import Path

from browser import open_tab
from built_server import running, signed_in


def check_dis_history(tab, song):
    def bo_reads(sentence):
        tab.sign_in("bo@example.com")
        tab.visit(f"/songs/{song}")
        assert tab.lines_out_of_order() == [], tab.lines_out_of_order()
        assert tab.texts(".why p") == tab.texts(".history li:first-child p") == [sentence], tab.texts(".why p")

    bo_reads("Admin gave Di a fixed share of 12.50%.")

    # An <input> drops the title's line feed, which mustn't count as changing it.
    tab.sign_in("admin@example.com")
    tab.visit(f"/songs/{song}/edit")
    tab.type("[inputmode=decimal]", "21")
    tab.click("button", "Save")
    tab.wait_for(".why")
    bo_reads("Admin changed Di's fixed share from 12.50% to 21.00%.")


with tarfile.open(Path(__file__).with_name("before_hidden_text.tar.gz")) as saved:
    saved.extractall("data")
with running(), open_tab() as tab:
    songs = {it["title"]: it for it in signed_in("admin@example.com").call("catalog/list")}
    check_dis_history(tab, songs["Tin\nRoof"]["id"])
