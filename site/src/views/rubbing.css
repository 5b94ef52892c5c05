.rub, .refusal { margin-top: 0.9rem; }
