# Tax Withheld by Customers

An HTTP service on Postgres that matches the tax deducted from customers' payments to their later withholding statements. SPEC.md has the brief, and NOTES.md the rules.
