# files: legacy/condo_count.py
