/* Two long names may differ only at their ends. */
.choice-words { overflow-wrap: anywhere; white-space: normal }
