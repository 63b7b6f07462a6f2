# files: legacy/valuation.py
