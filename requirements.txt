# files: legacy/answer_key.py
