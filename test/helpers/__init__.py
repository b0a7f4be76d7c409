"""What the scripts in test/ and slow/ share. Importing it puts the notebook client on the path."""
import sys
from pathlib import Path

PROJECT = Path(__file__).resolve().parent.parent.parent
sys.path.insert(0, str(PROJECT / "client"))
