// Keeps a text's tokens current through edits, by rerunning a scanner only where it's needed.

pub module

import ./cursor

pub type Cursor = cursor.Cursor
