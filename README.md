# relex
Keeps a text's tokens current through edits, by rerunning your scanner only where it's needed.
